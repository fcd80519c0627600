// What's saved outlasts a full browser, another tab's writes and a new version of the page.
import test_tabs { css, wait }
import ../speaker { Speaker }
import ./helpers/opening { Silence, hexagon_link, link_to, open_game, open_level, open_link }
import ./helpers/playing { choose_tile, go_on, plant }
import ./helpers/reading {
  circle_of, marker_notch, round_in, shelf_in, stars_of, status_of, text_of, totals,
}
import ./helpers/saves { all_saved, half_done_key, progress_key, shelf_key, sketchbook_key }

with test_tabs, Speaker = Silence {}

test "the game goes on when the browser has no room to save" {
  tab = open_game()
  tab.set_storage_full(true)
  plant(tab, [1, 2, 3, 4, 5])
  go_on(tab)
  tab.click("By hand")
  wait(1s)
  expect text_of(tab, "h2") == "The Surprise" and marker_notch(tab) == 1
}

test "a window that couldn't be saved is saved with the next, once there's room" {
  tab = open_game()
  tab.set_storage_full(true)
  plant(tab, [1, 2, 3, 4, 5])
  tab.set_storage_full(false)
  go_on(tab)
  plant(tab, [7])
  tab.reload()
  expect text_of(tab, "h2") == "Honeycomb"
}

test "with no room to save, a tile still carries on with the round" {
  tab = open_game()
  tab.set_storage_full(true)
  tab.click("Hint")
  plant(tab, [2])
  choose_tile(tab, "Doubling")
  expect tab.count(css(".peg")) == 1 and stars_of(tab) == "1 of 3 stars"
}

test "with no room to save, a link still opens and plays" {
  tab = open_game()
  tab.set_storage_full(true)
  tab.visit(hexagon_link())
  plant(tab, [4, 10])
  expect status_of(tab) == "Exactly 30. The window is finished!"
}

test "a tab that hasn't heard of another's saves doesn't undo them" {
  tab = open_game()
  elsewhere = `{"commissions":4,"wins":{"Honeycomb":{"notches":[0,2,4,6,8,10],"stars":2}}}`
  tab.store(:local, progress_key, elsewhere, is_heard: false)
  plant(tab, [1, 2, 3, 4, 5])
  tab.reload()
  tab.click("Endless")
  expect text_of(tab, "h2") == "Commission 5"
  tab.click("Gallery")
  expect text_of(tab, "#star-total") == "5 of 93 stars"
}

test "a tab that hasn't heard of another's moves adds to them" {
  tab = open_game()
  elsewhere = `{"attempts":{"Doubling":{"notches":[5],"hints":[0],"has_lifted":false}}}`
  tab.store(:local, half_done_key, elsewhere, is_heard: false)
  plant(tab, [2])
  expect tab.count(css(".peg")) == 2 and stars_of(tab) == "1 of 3 stars"
}

test "a tab that hasn't heard of another's puzzle leaves it on the shelf" {
  tab = open_link(hexagon_link())
  other = `{"puzzle":"@"}`.replace("@", link_to("Other", [1, 5, 7, 11], [4, 10])[2..])
  tab.store(:local, shelf_key, "{other}\n{tab.stored(:local, shelf_key) else ""}", is_heard: false)
  plant(tab, [4])
  expect shelf_in(tab) == ["Other 30 pieces", "Hexagon 30 pieces Half done"]
}

test "what was saved before there were shared puzzles is all kept, with an empty shelf" {
  tab = open_link("/")
  for (key, text) in [
    (progress_key, `{"wins":{"Doubling":{"notches":[0,2,5,7,10],"stars":2}},"commissions":4}`),
    (sketchbook_key, `{"sketches":[["twenty_four",{"pegs":{"rim":"twenty_four","notches":[3]}}]]}`),
    (
      half_done_key,
      `{"attempts":{"Spokes":{"notches":[0,3,6,9,5],"hints":[],"has_lifted":true}},`
        + `"last_level":"Spokes"}`,
    ),
  ] {
    tab.store(:local, key, text)
  }

  before = all_saved(tab)
  tab.reload()
  expect round_in(tab) == "Spokes: 1, 4, 6, 7, 10. 2 of 3 stars"
  tab.click("Endless")
  expect text_of(tab, "h2") == "Commission 5"
  tab.click("Studio")
  expect tab.count(css(".peg")) == 1
  expect shelf_in(tab).is_empty() and totals(tab) == "1 of 31 windows, 2 of 93 stars"
  expect all_saved(tab) == before
}

test "a round that was saved when hints knew of only one answer still opens" {
  tab = open_game()
  spokes = `{"notches":[0,3,6,9,5],"hints":[1],"has_lifted":false}`
  tab.store(
    :local,
    half_done_key,
    "\{\"attempts\":\{\"Spokes\":{spokes}},\"last_level\":\"Spokes\"}",
  )
  tab.reload()
  expect circle_of(tab) == "A circle of 12 notches. Pegs: 1, 4, 6, 7, 10. Rings: 2."
  expect stars_of(tab) == "1 of 3 stars"
    and status_of(tab) == "A dashed ring marks a notch in one answer."
}

test "a round and a window are saved in the text that they've always had" {
  tab = open_level("Spokes")
  plant(tab, [2])
  tab.click("Hint")
  round = `{"notches":[0,3,6,9,1],"hints":[7],"has_lifted":false}`
  expect tab.stored(:local, half_done_key)
    == `{"attempts":{"Spokes":@},"last_level":"Spokes"}`.replace("@", round)

  plant(tab, [8])
  window = `{"notches":[0,3,6,9,1,7],"stars":1}`
  expect tab.stored(:local, half_done_key) == `{"attempts":{},"last_level":"Spokes"}`
  expect tab.stored(:local, progress_key)
    == `{"wins":{"Spokes":@},"commissions":0}`.replace("@", window)

  link = link_to("Spokes", [1, 4, 7, 10], [2, 8])
  tab.visit(link)
  tab.click("Hint")
  plant(tab, [2, 8])
  tab.click("Play again")
  wait(1s)
  plant(tab, [2])
  tab.click("Hint")
  expect tab.stored(:local, shelf_key)
    == "\{\"puzzle\":\"{link[2..]}\",\"attempt\":{round},\"win\":{window}}"
}
