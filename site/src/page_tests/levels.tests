// Winning, missing and lifting in a level, and what the status says.
import json
import test_tabs { css, open_tab, wait }
import ../rules/levels { levels }
import ../rules/progress { Progress }
import ../speaker { Speaker }
import ./helpers/notches { from_one }
import ./helpers/opening { Silence, open_game, open_game_after, open_second_level }
import ./helpers/playing { go_on, plant, press_circle }
import ./helpers/reading { stars_of, status_of, text_of }
import ./helpers/saves { progress_key }

with test_tabs, Speaker = Silence {}

test "README.md's example works as it's shown" {
  set_time_limit(2m)
  tab = open_tab("/")
  tab.click("Let's play")
  wait(1s)
  tab.click("By hand")
  expect text_of(tab, "h2") == "Doubling" and text_of(tab, "#wanted") == "16"
  for notch in [1, 4, 6, 9, 11] { press_circle(tab, notch, :mouse) }
  expect text_of(tab, ".tray li") == "1|2|4|8|16"
  wait(1s)
  tab.click("Next window")
  expect text_of(tab, "h2") == "The Surprise" and text_of(tab, "#wanted") == "31"
  wait(1s)
  press_circle(tab, 2, :mouse)
  expect text_of(tab, "#pieces") == "30"
  expect status_of(tab) == "That's 1 too few. Fewer lines have to meet."
  wait(1s)
  tab.click("Lift the last peg")
  wait(1s)
  press_circle(tab, 7, :mouse)
  expect status_of(tab) == "Exactly 31. The window is finished!" and stars_of(tab) == "2 of 3 stars"
}

test "five pegs double the count to 16, which wins the first level" {
  tab = open_game()
  expect text_of(tab, "#wanted") == "16" and status_of(tab) == "5 pegs left to plant."
  for (notch, pieces, lines) in [(2, 1, 0), (4, 2, 1), (5, 4, 3), (9, 8, 6), (10, 16, 10)] {
    plant(tab, [notch])
    expect text_of(tab, "#pieces") == "{pieces}" and tab.count(css(".line")) == lines
  }

  expect status_of(tab) == "Exactly 16. The window is finished!"
}

test "a second press at one notch plants nothing, and says why" {
  tab = open_game()
  plant(tab, [3, 3])
  expect tab.count(css(".peg")) == 1 and status_of(tab) == "That notch already has a peg."
  plant(tab, [4])
  expect status_of(tab) == "3 pegs left to plant."
}

test "after any move, the page says what it would have if no press had been refused" {
  (place, button) = each(
    ("Play", "Lift"),
    ("Play", "Hint"),
    ("Play", "Start over"),
    ("Play", "Endless"),
    ("Studio", "Lift"),
    ("Studio", "Glaze"),
    ("Studio", "12 notches"),
  )

  var statuses = List<Text>()
  for (browser, notches) in [("steady", [6].list()), ("clumsy", [6, 6].list())] {
    tab = open_game(browser: browser)
    tab.click(place)
    plant(tab, notches)
    expect (status_of(tab) == "That notch already has a peg.") == (browser == "clumsy")
    tab.click(button)
    statuses.push(status_of(tab))
  }

  expect statuses[0] == statuses[1]
}

test "a miss says how far off it is, and a lift gives another try" {
  tab = open_second_level()
  expect tab.is_disabled("Lift")
  plant(tab, [2])
  expect status_of(tab) == "That's 1 too few. Fewer lines have to meet."
  go_on(tab)
  expect text_of(tab, "#pieces") == "16"
  plant(tab, [7])
  expect status_of(tab) == "Exactly 31. The window is finished!" and not tab.is_visible("Lift")
  go_on(tab)
  plant(tab, [12])
  expect status_of(tab) == "That's 1 too many. More lines have to meet."
}

test "the page says as soon as too many pieces are lost" {
  tab = open_game_after(26)
  plant(tab, [3])
  expect status_of(tab) == "Too many lines meet already. Lift a peg."
}

test "every level can be won on the page, shows as many panes as it asked for, and is saved" {
  set_time_limit(2m)
  index = each(0..31)
  tab = open_game_after(index)
  wanted = text_of(tab, "#wanted")
  plant(tab, from_one(levels[index].missing))
  expect text_of(tab, "h2") == levels[index].name and "{tab.count(css(".pane"))}" == wanted
  progress = json.decode<Progress>(tab.stored(:local, progress_key) else "")
  expect progress.finished(levels[index])?.stars == 3
}
