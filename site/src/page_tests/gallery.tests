// The gallery's levels, windows and stars.
import test_tabs { css, wait }
import ../speaker { Speaker }
import ./helpers/opening { Silence, open_game, open_game_after }
import ./helpers/playing { choose_tile, go_on, plant }
import ./helpers/reading {
  half_done_tiles, leading_on, marker_notch, porch_tile, stars_on, status_of, text_of, totals,
}

with test_tabs, Speaker = Silence {}

test "the gallery shows the player's own windows, and adds up their stars" {
  tab = open_game_after(3)
  tab.click("Hint")
  plant(tab, [3, 9])
  tab.click("Gallery")
  expect text_of(tab, "h2") == "4 of 31 windows" and text_of(tab, "#star-total") == "10 of 93 stars"
  expect tab.count(css(".emblem .pane")) == 4
  expect tab.count(css(".tile .pane")) == 16 + 31 + 30 + 30
  expect tab.texts(css(".tile .muted"))[4..7] == ["30 pieces", "57 pieces", "55 pieces"]
  expect stars_on(tab, porch_tile(4)) == "1 of 3 stars"
}

test "the last window lights the last of the emblem's slices" {
  set_time_limit(2m)
  tab = open_game_after(31)
  tab.click("Gallery")
  expect text_of(tab, "h2") == "31 of 31 windows" and tab.count(css(".emblem .lit .pane")) == 31
}

test "a visit to the gallery leaves the round as it was" {
  tab = open_game()
  plant(tab, [3])
  tab.click("Gallery")
  expect text_of(tab, "h2") == "0 of 31 windows"
  tab.press("backspace")
  wait(2s)
  tab.click("Play")
  expect marker_notch(tab) == 3 and tab.count(css(".peg")) == 1
}

test "any level can be chosen, and the last leads back to the first that's unfinished" {
  tab = open_game_after(1)
  tab.click("Gallery")
  tab.click(css(".chapter-west_front .tile"))
  expect text_of(tab, "#wanted") == "456" and tab.is_focused("Plant a peg")
  plant(tab, [3, 5, 9, 11, 15, 17, 21, 23])
  expect tab.count(css(".pane")) == 456 and text_of(tab, "#lost") == "106 goal 106"
  go_on(tab)
  expect text_of(tab, "h2") == "The Surprise"
}

test "two tabs keep each other's windows" {
  (first, second) = (open_game_after(1), open_game())
  second.click("Gallery")
  second.click(css(porch_tile(3)))
  plant(second, [11])
  plant(first, [7])
  for tab in [first, second] {
    tab.click("Gallery")
    expect text_of(tab, "h2") == "3 of 31 windows"
  }
}

test "playing a level again can win back its stars, and never loses them" {
  tab = open_game_after(2)
  for (takes_hint, total) in [(true, 7), (false, 9), (true, 9)] {
    if takes_hint { tab.press("h") }
    plant(tab, [11])
    tab.click("Gallery")
    expect text_of(tab, "#star-total") == "{total} of 93 stars"
    tab.click("Play")
    tab.click("Play again")
  }
}

test "a tile has the player's pegs if it's finished, and doesn't give the answer away if it isn't" {
  tab = open_game_after(3)
  plant(tab, [3, 9])
  tab.click("Gallery")

  // The player used notch 3, where the level's own answer has notch 2.
  expect leading_on(tab, porch_tile(4)).contains("86.603 -50.000")
    and not leading_on(tab, porch_tile(4)).contains("50.000 -86.603")

  // Five given pegs make ten lines.
  expect leading_on(tab, porch_tile(5)).bytes.count(byte => byte == 'M') == 10
}

test "a tile says that its level is half done from the first move until the win" {
  tab = open_game_after(3)
  tab.press("backspace")
  choose_tile(tab, "Honeycomb")
  match each("miss", "lift", "hint") {
    "hint" => tab.press("h")
    "miss" => plant(tab, [10])
    else => {
      plant(tab, [10])
      tab.press("backspace")
    }
  }

  expect half_done_tiles(tab) == ["Honeycomb"]

  // A finished level goes on showing its window while it's replayed.
  expect tab.count(css("{porch_tile(3)} .pane")) == 30
  expect stars_on(tab, porch_tile(3)) == "3 of 3 stars"
  tab.click("Play")
  tab.press("backspace")
  plant(tab, [11])
  expect half_done_tiles(tab).is_empty()
}

test "a miss in a replay leaves the level's window and stars" {
  tab = open_game_after(3)
  choose_tile(tab, "Honeycomb")
  plant(tab, [10])
  expect status_of(tab) == "That's 1 too many. More lines have to meet."
  for _ in 0..2 {
    expect totals(tab) == "3 of 31 windows, 9 of 93 stars"
    expect tab.count(css("{porch_tile(3)} .pane")) == 30
    tab.reload()
  }
}
