import test_tabs { css }
import ./playing {
  Silence, choose_tile, open_game, open_game_after, plant_at, status_of, text_of, totals,
}
import ./speaker { Speaker }

with test_tabs, Speaker = Silence {}

test "a miss in a replay leaves the level's window and stars" {
  tab = open_game_after(3)
  choose_tile(tab, "Honeycomb")
  plant_at(tab, [9])
  expect status_of(tab) == "That's 1 too many. More lines have to meet."
  for _ in 0..2 {
    expect totals(tab) == "3 of 31 windows, 9 of 93 stars"
    expect tab.count(css(".chapter-porch .tile:nth-child(3) .pane")) == 30
    tab.reload()
  }
}

test "a missed commission isn't finished" {
  tab = open_game()
  tab.click("Endless")
  plant_at(tab, [1, 8])
  expect text_of(tab, "#pieces") == "31"
  tab.reload()
  tab.click("Endless")
  expect text_of(tab, "h2") == "Commission 1"
}
