// Winning, missing and lifting in a level, and what the status says.
import json
import random
import test_tabs { css, wait }
import ../rules/commission { Commission }
import ../rules/levels { levels }
import ../rules/progress { Progress }
import ../speaker { Speaker }
import ./helpers/notches { from_one }
import ./helpers/opening { Silence, open_game, open_game_after, open_second_level }
import ./helpers/playing { go_on, plant, win_commission }
import ./helpers/reading {
  announced_ring, center_of, circle_of, marker_notch, stars_of, status_of, text_of,
}
import ./helpers/saves { progress_key, store_commissions }

with test_tabs, Speaker = Silence {}

test "five pegs double the count to 16, which wins the first level" {
  tab = open_game()
  expect text_of(tab, "#wanted") == "16" and status_of(tab) == "5 pegs left to plant."
  for (notch, pieces, lines) in [(2, 1, 0), (4, 2, 1), (5, 4, 3), (9, 8, 6), (10, 16, 10)] {
    plant(tab, [notch])
    expect text_of(tab, "#pieces") == "{pieces}" and tab.count(css(".line")) == lines
  }

  expect status_of(tab) == "Exactly 16. The window is finished!"
}

test "a second press at one notch plants nothing, and says why" {
  tab = open_game()
  plant(tab, [3, 3])
  expect tab.count(css(".peg")) == 1 and status_of(tab) == "That notch already has a peg."
  plant(tab, [4])
  expect status_of(tab) == "3 pegs left to plant."
}

test "a hint is explained even if the press before it was refused" {
  tab = open_game()
  plant(tab, [3, 3])
  tab.click("Hint")
  expect status_of(tab) == "A dashed ring marks a notch in one answer."
}

test "after any move, the page says what it would have if no press had been refused" {
  (place, button) = each(
    ("Play", "Lift"),
    ("Play", "Hint"),
    ("Play", "Start over"),
    ("Play", "Endless"),
    ("Studio", "Lift"),
    ("Studio", "Glaze"),
    ("Studio", "12 notches"),
  )

  var statuses = List<Text>()
  for (browser, notches) in [("steady", [6].list()), ("clumsy", [6, 6].list())] {
    tab = open_game(browser: browser)
    tab.click(place)
    plant(tab, notches)
    expect (status_of(tab) == "That notch already has a peg.") == (browser == "clumsy")
    tab.click(button)
    statuses.push(status_of(tab))
  }

  expect statuses[0] == statuses[1]
}

test "a miss says how far off it is, and a lift gives another try" {
  tab = open_second_level()
  expect tab.is_disabled("Lift")
  plant(tab, [2])
  expect status_of(tab) == "That's 1 too few. Fewer lines have to meet."
  go_on(tab)
  expect text_of(tab, "#pieces") == "16"
  plant(tab, [7])
  expect status_of(tab) == "Exactly 31. The window is finished!" and not tab.is_visible("Lift")
  go_on(tab)
  plant(tab, [12])
  expect status_of(tab) == "That's 1 too many. More lines have to meet."
}

test "a lift costs one star, and a hint costs two and rings a notch of the answer" {
  tab = open_game_after(2)
  expect stars_of(tab) == "3 of 3 stars"
  plant(tab, [2])
  tab.press("backspace")
  expect stars_of(tab) == "2 of 3 stars"
  tab.click("Hint")
  expect stars_of(tab) == "1 of 3 stars" and tab.is_disabled("Hint")
  expect center_of(tab, ".hint") == [-87, -50]
  expect status_of(tab) == "A dashed ring marks a notch in one answer."
}

// None of Pinwheel's four answers has a peg at 6.
test "a hint says so if a peg has to come out before its ring will help" {
  tab = open_game_after(7)
  plant(tab, [6])
  tab.click("Hint")
  expect status_of(tab) == "The ring is for another answer. Lift a peg."
  tab.click("Lift")
  expect status_of(tab) == "A dashed ring marks a notch in one answer."
}

test "a player who takes hints and does as they're told wins, and never misses" {
  set_time_limit(2m)
  index = each(3, 7, 12, 14)
  var rng = random.new(each(0..6))
  (missing, rim) = (levels[index].missing, levels[index].chapter.rim)
  free = rim.all_notches().filter(notch => not levels[index].given.has(notch))
  var own = rng.sample(from_one(free), 1 + rng.below(missing.size - 1)), rings = List<Int>()
  tab = open_game_after(index)
  plant(tab, own)
  for _ in 0..4 * missing.size {
    status = status_of(tab)
    expect not status.starts_with("That's ")
    if status.starts_with("Exactly ") { break }
    if status.ends_with("Lift a peg.") {
      tab.click("Lift")
      _ = own.pop()
    } else if rings.first_where(notch => not own.has(notch)) is some(ring) {
      plant(tab, [ring])
      own.push(ring)
    } else {
      tab.click("Hint")
      rings.push(announced_ring(tab))
    }
  }

  expect status_of(tab).ends_with("The window is finished!")
}

test "a hinted round is saved with one star, even if a peg is lifted after the hint" {
  tab = open_game_after(2)
  tab.click("Hint")
  plant(tab, [2])
  tab.press("backspace")
  expect stars_of(tab) == "1 of 3 stars" and tab.count(css(".hint")) == 1
  plant(tab, [11])
  tab.click("Gallery")
  expect text_of(tab, "#star-total") == "7 of 93 stars"
}

test "a reload carries on from the first window that isn't finished" {
  tab = open_second_level()
  tab.reload()
  expect text_of(tab, "h2") == "The Surprise" and text_of(tab, "#pieces") == "16"
  plant(tab, [2])
  tab.reload()
  expect text_of(tab, "h2") == "The Surprise" and text_of(tab, "#pieces") == "30"
}

test "saved progress that can't be read starts the game afresh" {
  tab = open_game_after(3)
  tab.store(:local, progress_key, `{"wins":{"Doubling":{"stars":9}}}`)
  tab.reload()
  expect text_of(tab, "h2") == "Doubling"
}

test "a saved window that's ignored doesn't lend its stars to the next win" {
  tab = open_game()
  tab.store(:local, progress_key, `{"wins":{"Doubling":{"notches":[0],"stars":3}}}`)
  tab.reload()
  tab.click("Hint")
  plant(tab, [1, 2, 3, 4, 5])
  tab.click("Gallery")
  expect text_of(tab, "#star-total") == "1 of 93 stars"
}

test "the page says as soon as too many pieces are lost" {
  tab = open_game_after(26)
  plant(tab, [3])
  expect status_of(tab) == "Too many lines meet already. Lift a peg."
}

test "commissions follow one another, and a reload carries on from the next" {
  tab = open_game()
  tab.click("Endless")
  for number in 1..=8 {
    request = Commission(number).request
    expect text_of(tab, "h2") == "Commission {number}"
    expect text_of(tab, ".clue") == Commission(number).clue()
    win_commission(tab, number)
    expect tab.count(css(".pane")) == request.pieces
      and text_of(tab, "#wanted") == "{request.pieces}"
    go_on(tab)
  }

  tab.reload()
  expect text_of(tab, "h2") == "Doubling"
  tab.click("Endless")
  expect text_of(tab, "h2") == "Commission 9"
}

test "Commission 12 is the same puzzle for players who come to it in different ways" {
  tab = open_game()
  finished = each(10, 11)
  store_commissions(tab, finished)
  tab.reload()
  tab.click("Endless")
  if finished == 10 {
    win_commission(tab, 11)
    go_on(tab)
  }

  expect text_of(tab, "h2") == "Commission 12" and text_of(tab, "#wanted") == "30"
  expect circle_of(tab) == "A circle of 30 notches. Pegs: 6, 15, 21, 24, 30."
  expect text_of(tab, ".clue") == "One answer has two mirrors, at right angles to each other."
}

test "a commission that's finished late doesn't take back what another tab has finished" {
  (behind, ahead) = (open_game(), open_game())
  for tab in [behind, ahead] { tab.click("Endless") }
  for number in 1..=3 {
    win_commission(ahead, number)
    go_on(ahead)
  }

  win_commission(behind, 1)
  expect text_of(behind, "h2") == "Commission 1" and behind.is_visible("Next window")
  for tab in [behind, ahead] {
    tab.reload()
    tab.click("Endless")
    expect text_of(tab, "h2") == "Commission 4"
  }
}

test "a level and a commission each keep their own pegs, and the marker fits the rim" {
  tab = open_game_after(23)
  plant(tab, [21, 30])
  tab.click("Endless")
  expect tab.count(css(".notch")) == 12 and marker_notch(tab) == 1
  tab.click("Hint")
  tab.click("Play")
  expect tab.count(css(".peg")) == 6 and tab.count(css(".hint")) == 0
  tab.click("Endless")
  expect tab.count(css(".hint")) == 1
}

test "every level can be won on the page, shows as many panes as it asked for, and is saved" {
  set_time_limit(2m)
  index = each(0..31)
  tab = open_game_after(index)
  wanted = text_of(tab, "#wanted")
  plant(tab, from_one(levels[index].missing))
  expect text_of(tab, "h2") == levels[index].name and "{tab.count(css(".pane"))}" == wanted
  progress = json.decode<Progress>(tab.stored(:local, progress_key) else "")
  expect progress.finished(levels[index])?.stars == 3
}

test "the game goes on when the browser has no room to save" {
  tab = open_game()
  tab.set_storage_full(true)
  plant(tab, [1, 2, 3, 4, 5])
  go_on(tab)
  tab.click("By hand")
  wait(1s)
  expect text_of(tab, "h2") == "The Surprise" and marker_notch(tab) == 1
}

test "a tab that hasn't heard of another's saves doesn't undo them" {
  tab = open_game()
  elsewhere = `{"commissions":4,"wins":{"Honeycomb":{"notches":[0,2,4,6,8,10],"stars":2}}}`
  tab.store(:local, progress_key, elsewhere, is_heard: false)
  plant(tab, [1, 2, 3, 4, 5])
  tab.reload()
  tab.click("Endless")
  expect text_of(tab, "h2") == "Commission 5"
  tab.click("Gallery")
  expect text_of(tab, "#star-total") == "5 of 93 stars"
}

test "a window that couldn't be saved is saved with the next, once there's room" {
  tab = open_game()
  tab.set_storage_full(true)
  plant(tab, [1, 2, 3, 4, 5])
  tab.set_storage_full(false)
  go_on(tab)
  plant(tab, [7])
  tab.reload()
  expect text_of(tab, "h2") == "Honeycomb"
}
