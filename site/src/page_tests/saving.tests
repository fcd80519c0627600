// What's saved outlasts a full browser, another tab's writes and a new version of the page.
import test_tabs { css }
import ../speaker { Speaker }
import ./helpers/opening { Silence, open_game, open_game_after }
import ./helpers/playing { choose_tile, plant }
import ./helpers/reading {
  circle_of, half_done_tiles, porch_tile, stars_of, status_of, text_of, totals,
}
import ./helpers/saves { half_done_key, progress_key, sketchbook_key }

with test_tabs, Speaker = Silence {}

test "a miss in a replay leaves the level's window and stars" {
  tab = open_game_after(3)
  choose_tile(tab, "Honeycomb")
  plant(tab, [10])
  expect status_of(tab) == "That's 1 too many. More lines have to meet."
  for _ in 0..2 {
    expect totals(tab) == "3 of 31 windows, 9 of 93 stars"
    expect tab.count(css("{porch_tile(3)} .pane")) == 30
    tab.reload()
  }
}

test "a missed commission isn't finished" {
  tab = open_game()
  tab.click("Endless")
  plant(tab, [2, 9])
  expect text_of(tab, "#pieces") == "31"
  tab.reload()
  tab.click("Endless")
  expect text_of(tab, "h2") == "Commission 1"
}

const one_bad_window = """
  \{"commissions": 4, "wins": \{
    "Doubling": \{"notches": [0, 2, 5, 7, 10], "stars": 3},
    "The Surprise": \{"notches": [0, 2, 4, 7, 10, 6], "stars": 9},
    "Honeycomb": \{"notches": [0, 2, 4, 6, 8, 10], "stars": 2}
  }}
  """

test "a window with nine stars is lost, and the rest of the progress isn't" {
  tab = open_game()
  tab.store(:local, progress_key, one_bad_window)
  tab.reload()
  expect text_of(tab, "h2") == "The Surprise"
  tab.click("Endless")
  expect text_of(tab, "h2") == "Commission 5"
  expect totals(tab) == "2 of 31 windows, 5 of 93 stars"
  tab.click("Play")
  plant(tab, [7])
  tab.reload()
  expect totals(tab) == "3 of 31 windows, 8 of 93 stars"
}

const one_bad_circle = """
  \{"sketches": [
    ["twenty_four", \{"pegs": \{"rim": "twenty_four", "notches": [3, 3]}}],
    ["twelve", \{"pegs": \{"rim": "twelve", "notches": [1, 5]}}]
  ]}
  """

const one_bad_round = """
  \{"last_level": "Spokes", "attempts": \{
    "Spokes": \{"notches": [0, 3, 6, 9, 3], "hints": [], "has_lifted": true},
    "Honeycomb": \{"notches": [0, 2, 4, 6, 8, 9], "hints": [10], "has_lifted": false}
  }}
  """

test "a round and a studio circle that have a peg twice are lost, and nothing else is" {
  tab = open_game_after(2)
  tab.store(:local, half_done_key, one_bad_round)
  tab.store(:local, sketchbook_key, one_bad_circle)
  tab.reload()
  tab.click("Studio")
  expect circle_of(tab) == "A circle of 24 notches. Pegs: none."
  tab.click("12 notches")
  expect circle_of(tab) == "A circle of 12 notches. Pegs: 2, 6."
  expect totals(tab) == "2 of 31 windows, 6 of 93 stars" and half_done_tiles(tab) == ["Honeycomb"]
  for (level, pegs, stars) in [("Spokes", 4, 3), ("Honeycomb", 6, 1)] {
    choose_tile(tab, level)
    expect tab.count(css(".peg")) == pegs and stars_of(tab) == "{stars} of 3 stars"
  }
}
