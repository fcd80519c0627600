// Making a studio window into a shared puzzle.
import test_tabs { css, open_tab }
import ../rules/forging { hexagon_code }
import ../speaker { Speaker }
import ./helpers/opening { Silence, hexagon_link, open_game, open_link }
import ./helpers/playing { copy_link, make, open_rim, plant }
import ./helpers/reading { circle_of, round_in, shelf_in, text_of }
import ./helpers/saves { all_saved, saved_outside_shelf }

with test_tabs, Speaker = Silence {}

test "six pegs make a puzzle, each choice says how hard it is, and the circle is left as it was" {
  tab = open_game()
  open_rim(tab, 12)
  plant(tab, [1, 3, 5, 7, 9])
  expect tab.is_disabled("Make a puzzle")
  plant(tab, [11])
  if each(true, false) { tab.click("Glaze") }
  (before, key) = (all_saved(tab), each("", "space", "enter"))
  tab.click("Make a puzzle")
  expect tab.is_disabled("Copy link")
  for (notch, shown) in [
    (3, "1 of 7"), (9, "4 of 28"), (5, "11 of 84"), (7, "11 of 84"), (5, "4 of 28"),
  ] {
    if key == "" { tab.click("Hide peg {notch}") } else { tab.press_in("Hide peg {notch}", key) }
    expect text_of(tab, "#odds") == "{shown} arrangements win"
    expect tab.has_text(css(".difficulty"), "Only three") == (notch == 7)
  }

  expect text_of(tab, ".choice[aria-pressed=true]") == "3|9" and tab.count(css(".kept")) == 6
  tab.click("Back to the Studio")
  expect all_saved(tab) == before and tab.count(css(".peg")) == 6
  tab.click("Lift")
  expect circle_of(tab) == "A circle of 12 notches. Pegs: 1, 3, 5, 7, 9."
}

test "near misses don't count as wins, and a puzzle that anything wins can be shared" {
  set_time_limit(2m)
  cases: List<(List<Int>, List<Int>, Text, Text)> = [
    ([1, 4, 11, 16, 21, 28], [16], "1 of 25", "30"),
    ([1, 2, 3, 4, 7, 16], [16], "25 of 25", "31"),
    ([2, 3, 6, 10, 12, 13, 16, 20, 22, 23, 26, 30], [2, 12, 23], "51 of 1,330", "556"),
  ]

  (notches, hidden, shown, wanted) = each(cases)
  tab = open_game()
  make(tab, :thirty, notches, hidden)
  expect text_of(tab, "#odds") == "{shown} arrangements win"
  friend = open_link(copy_link(tab), browser: "friend")
  expect text_of(friend, "h2") == "Untitled" and text_of(friend, "#wanted") == wanted
}

test "typing makes no move, and a friend gets the very same words" {
  tab = open_game()
  make(tab, :twelve, [1, 3, 5, 7, 9, 11], [9, 3])
  before = all_saved(tab)
  for key in ["backspace", "h", "left", "right"] { tab.press_in("Hide peg 1", key) }
  for (field, words) in [("Title", "Hex & <b>六</b> #1?"), ("Clue", "Half a turn, 100% 🌹")] {
    tab.type(field, words)
    for key in ["space", "h", "left", "right", "backspace", "backspace"] { tab.press(key) }
    expect tab.value(field) == words and tab.is_focused(field)
  }

  expect all_saved(tab) == before
  friend = open_tab(copy_link(tab), browser: "friend")
  friend.click("Let's play")
  expect friend.address() == "/#{hexagon_code}"
  expect round_in(friend) == "Hex & <b>六</b> #1?: 1, 5, 7, 11. 3 of 3 stars"
  expect shelf_in(tab) == ["Hex & <b>六</b> #1? 30 pieces"] and tab.count(css(".shelf .pane")) == 0
  expect saved_outside_shelf(tab) == before
}

test "there's no link while the words are too long, and an old link never stays on show" {
  tab = open_game()
  make(tab, :twelve, [1, 3, 5, 7, 9, 11], [3])
  for (field, most) in [("Title", 40), ("Clue", 120)] {
    _ = copy_link(tab)
    expect tab.is_visible("Link")
    tab.paste(field, "🌹".repeat(most) + "!")
    expect tab.is_disabled("Copy link") and not tab.is_visible("Link")
    expect text_of(tab, ".over") == "Too long: {most + 1}/{most}"
    tab.press_in(field, "backspace")
  }

  expect text_of(open_link(copy_link(tab)), ".clue") == "🌹".repeat(120)
  tab.click("Hide peg 9")
  expect not tab.is_visible("Link")
}

test "the same pegs planted in reverse make the same puzzle, and its round is kept" {
  tab = open_link(hexagon_link())
  plant(tab, [4])
  make(tab, :twelve, [11, 9, 7, 5, 3, 1], [9, 3])
  tab.type("Title", "Second try")
  expect copy_link(tab) == hexagon_link(title: "Second try")
  expect shelf_in(tab) == ["Second try 30 pieces Half done"]
}
