// The gallery's shelf of shared puzzles.
import test_tabs { BrowserTab, css, wait }
import ../speaker { Speaker }
import ./helpers/opening { Silence, copied_hexagon_link, hexagon_link, link_to, open_link }
import ./helpers/playing { choose_tile, go_on, plant }
import ./helpers/reading { leading_on, round_in, shelf_in, stars_on, status_of, text_of, totals }
import ./helpers/saves { settings_key, shelf_key }

with test_tabs, Speaker = Silence {}

fn half_done_hexagon() -> BrowserTab {
  tab = open_link(hexagon_link())
  plant(tab, [4])
  tab.click("Hint")
  tab
}

test "a tile shows only the given pegs until a win, and then the newest window and best stars" {
  tab = open_link(hexagon_link())
  expect shelf_in(tab) == ["Hexagon 30 pieces"] and tab.count(css(".shelf .pane")) == 0
  expect leading_on(tab, ".shelf").bytes.count(byte => byte == 'M') == 6
  expect stars_on(tab, ".shelf") == "0 of 3 stars"
  for is_replay in [false, true] {
    choose_tile(tab, "Hexagon")
    if is_replay { tab.press("h") }
    plant(tab, if is_replay { [3, 9] } else { [4, 10] })
    go_on(tab)
    expect tab.count(css(".shelf .pane")) == 30 and tab.count(css(".emblem .pane")) == 0
    expect stars_on(tab, ".shelf") == "3 of 3 stars"

    // That's notch 3.
    expect leading_on(tab, ".shelf").contains("L86.603 -50.000") == is_replay
    tab.reload()
    expect shelf_in(tab) == ["Hexagon 30 pieces"]
      and totals(tab) == "0 of 31 windows, 0 of 93 stars"
  }
}

test "a half-done tile carries on with its round, and a reload stays there" {
  tab = half_done_hexagon()
  expect shelf_in(tab) == ["Hexagon 30 pieces Half done"]
  choose_tile(tab, "Hexagon")
  expect tab.is_focused("Plant a peg")
  for _ in 0..2 {
    expect round_in(tab) == "Hexagon: 1, 4, 5, 7, 11. Rings: 10. 1 of 3 stars"
    tab.reload()
  }
}

test "the same pegs are one tile with the latest words, and other pegs come first" {
  tab = half_done_hexagon()
  tab.visit(link_to("Second try", [11, 7, 5, 1], [9, 3], clue: "Turn it"))
  expect shelf_in(tab) == ["Second try 30 pieces Half done"]
  choose_tile(tab, "Second try")
  expect round_in(tab) == "Second try: 1, 4, 5, 7, 11. Rings: 10. 1 of 3 stars"
  expect text_of(tab, ".clue") == "Turn it"
  tab.visit(link_to("Other", [1, 5, 7, 11], [4, 10]))
  expect round_in(tab) == "Other: 1, 5, 7, 11. 3 of 3 stars"
  tab.visit(hexagon_link())
  expect shelf_in(tab) == ["Other 30 pieces", "Hexagon 30 pieces Half done"]
}

test "Remove asks first, and then forgets the puzzle and its round" {
  tab = half_done_hexagon()
  tab.click("Gallery")
  tab.click("Remove Hexagon")
  if each(true, false) { tab.click("Keep it") } else { tab.press("escape") }
  expect shelf_in(tab) == ["Hexagon 30 pieces Half done"]
  tab.click("Remove Hexagon")
  tab.click("Remove it")
  expect shelf_in(tab).is_empty()
  tab.reload()
  expect shelf_in(tab).is_empty() and tab.has_text(css(".shelf"), "open a friend's link")
  tab.visit(hexagon_link())
  expect round_in(tab) == "Hexagon: 1, 5, 7, 11. 3 of 3 stars"
  expect tab.stored_keys(:local).sorted() == [settings_key, shelf_key]
}

test "two tabs share a round, and one that's showing a removed puzzle starts it afresh" {
  (first, second) = (open_link(hexagon_link()), open_link(hexagon_link(title: "Later")))
  plant(first, [4])
  second.click("Hint")
  expect round_in(first) == "Hexagon: 1, 4, 5, 7, 11. Rings: 10. 1 of 3 stars"
  expect shelf_in(second) == ["Later 30 pieces Half done"]
  second.click("Remove Later")
  second.click("Remove it")
  wait(1s)
  expect round_in(first) == "Hexagon: 1, 5, 7, 11. 3 of 3 stars" and shelf_in(second).is_empty()
  plant(first, [2])
  expect shelf_in(second) == ["Hexagon 30 pieces Half done"]
}

test "Remove forgets a win that comes while it's asking, and only a move puts the tile back" {
  (first, second) = (open_link(copied_hexagon_link), open_link(copied_hexagon_link))
  first.click("Gallery")
  first.click("Remove Hexagon")
  plant(second, [3, 9])
  first.click("Remove it")
  expect shelf_in(first).is_empty() and status_of(second) == "Exactly 30. The window is finished!"
  second.click("Play again")
  wait(1s)
  expect shelf_in(first).is_empty()
  plant(second, [2])
  expect shelf_in(first) == ["Hexagon 30 pieces Half done"]
  expect stars_on(first, ".shelf") == "0 of 3 stars"
}
