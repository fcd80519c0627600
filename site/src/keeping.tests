// A round lasts, with what it has cost, until it's won.
import test_tabs { BrowserTab, css }
import ./playing { Silence, choose_tile, number, open_game, plant_at, text_of, totals }
import ./speaker { Speaker }

with test_tabs, Speaker = Silence {}

fn stars(tab: BrowserTab) -> Text { tab.name_of(css(".stars")) }

fn circle(tab: BrowserTab) -> Text { tab.name_of(css(".wheel")) }

test "a hint and its cost outlast a reload, a tile and a second tab, until the round is won" {
  var tab = open_game()
  choose_tile(tab, "Honeycomb")
  tab.click("Hint")
  match each("reload", "tile", "second tab") {
    "reload" => tab.reload()
    "second tab" => tab = open_game()
    else => {}
  }

  choose_tile(tab, "Honeycomb")
  expect stars(tab) == "1 of 3 stars"
  expect ["cx", "cy"].map(name => number(tab, ".hint", name)) == [-87, -50]
  plant_at(tab, [10])
  expect totals(tab) == "1 of 31 windows, 1 of 93 stars"
  choose_tile(tab, "Honeycomb")
  plant_at(tab, [10])
  expect totals(tab) == "1 of 31 windows, 3 of 93 stars"
}

test "a commission's pegs outlast a reload, and the next one starts afresh" {
  tab = open_game()
  tab.click("Endless")
  plant_at(tab, [8])
  tab.reload()
  tab.click("Endless")
  expect text_of(tab, "h2") == "Commission 1" and text_of(tab, "#pieces") == "16"
  expect circle(tab) == "A circle of 12 notches. Pegs: 1, 3, 4, 7, 9."
  plant_at(tab, [9])
  tab.reload()
  tab.click("Endless")
  expect text_of(tab, "h2") == "Commission 2" and tab.count(css(".peg:not(.given)")) == 0
}
