// Opening a shared puzzle's link, playing it, and copying it.
import test_tabs { open_tab, wait }
import ../rules/forging { forged, hexagon_code, impossible_pegs }
import ../speaker { Speaker }
import ./helpers/opening {
  Silence, hexagon_link, link_to, open_game, open_game_after, open_level, open_link,
}
import ./helpers/playing { go_on, plant }
import ./helpers/reading { round_in, shelf_in, status_of, text_of, totals }
import ./helpers/saves { all_saved, saved_outside_shelf }

with test_tabs, Speaker = Silence {}

const refusal = "That link isn't a puzzle."

test "a newcomer gets the help and then the puzzle, and any answer wins it" {
  tab = open_tab("/#{hexagon_code}")
  tab.click("Let's play")
  expect round_in(tab) == "Hex & <b>六</b> #1?: 1, 5, 7, 11. 3 of 3 stars"
  expect text_of(tab, ".clue") == "Half a turn, 100% 🌹" and text_of(tab, "#wanted") == "30"
  plant(tab, each([2, 8], [3, 9], [4, 10], [6, 12]))
  expect status_of(tab) == "Exactly 30. The window is finished!"
  expect text_of(tab, "#main-button") == "To the Gallery"
  go_on(tab)
  expect text_of(tab, "h2") == "0 of 31 windows" and text_of(tab, "#star-total") == "0 of 93 stars"
  expect tab.address() == "/"
}

test "a miss, a lift, starting over and playing again are as in a level" {
  tab = open_link(hexagon_link())
  plant(tab, [4, 9])
  expect status_of(tab) == "That's 1 too many. More lines have to meet."
  go_on(tab)
  expect round_in(tab) == "Hexagon: 1, 4, 5, 7, 11. 2 of 3 stars"
  tab.click("Start over")
  plant(tab, [6, 12])
  expect round_in(tab) == "Hexagon: 1, 5, 6, 7, 11, 12. 2 of 3 stars"
  tab.click("Play again")
  expect round_in(tab) == "Hexagon: 1, 5, 7, 11. 3 of 3 stars"
}

test "a round outlasts a reload and a second tab, and a reload doesn't bring back one that's left" {
  tab = open_link(hexagon_link())
  plant(tab, [4])
  tab.click("Hint")
  tab.reload()
  for shown in [tab, open_link(hexagon_link())] {
    expect round_in(shown) == "Hexagon: 1, 4, 5, 7, 11. Rings: 10. 1 of 3 stars"
  }

  tab.click(each("Play", "Endless", "Studio", "Gallery"))
  tab.reload()
  expect text_of(tab, "h2") == "Doubling"
}

test "a puzzle that has a level's or a commission's name changes nothing but the shelf" {
  tab = open_level("Spokes")
  for screen in ["Endless", "Studio", "Play"] {
    tab.click(screen)
    plant(tab, [6])
  }

  (before, title) = (all_saved(tab), each("Spokes", "Commission 1"))
  tab.visit(link_to(title, [1, 4, 7, 10], [2, 8]))
  expect round_in(tab) == "{title}: 1, 4, 7, 10. 3 of 3 stars"
  plant(tab, [3, 9])
  expect status_of(tab) == "Exactly 30. The window is finished!"
  expect totals(tab) == "0 of 31 windows, 0 of 93 stars"
  expect saved_outside_shelf(tab) == before
  tab.reload()
  expect round_in(tab) == "Spokes: 1, 4, 6, 7, 10. 3 of 3 stars"
}

test "a damaged or forged link opens the game as usual, says so, and saves nothing" {
  before = all_saved(open_game_after(2))
  cut: List<Text> = [hexagon_code[..hexagon_code.size - 5], "1", "%"]
  tab = open_link("/#" + each(cut + impossible_pegs.map(contents => forged(contents))))
  expect tab.is_visible(refusal) and text_of(tab, "h2") == "Honeycomb"
  expect all_saved(tab) == before
  tab.reload()
  expect not tab.is_visible(refusal)
}

test "the refusal waits while a newcomer reads the help, and goes when they move on" {
  tab = open_tab("/#1")
  wait(1m)
  tab.click("Let's play")
  expect tab.is_visible(refusal)
  tab.click(each("OK", "Studio"))
  wait(1s)
  expect not tab.is_visible(refusal)
}

test "a link opens wherever a chat app puts its parameter" {
  address = each("/?fbclid=abc#@", "/#@?fbclid=abc", "/#@&fbclid=abc")
  tab = open_link(address.replace("@", hexagon_code))
  expect text_of(tab, "h2") == "Hex & <b>六</b> #1?" and not tab.is_visible(refusal)
}

test "links that are pasted into one tab each open, and Back follows the address" {
  tab = open_game()
  tab.click("Gallery")
  tab.visit(hexagon_link())
  expect tab.is_focused("Plant a peg")
  plant(tab, [4, 10])
  tab.visit(link_to("Wide", [1, 4, 11, 21, 28], [16], rim: :thirty))
  expect round_in(tab) == "Wide: 1, 4, 11, 21, 28. 3 of 3 stars"
  tab.visit("/#1")
  expect tab.is_visible(refusal) and text_of(tab, "h2") == "Doubling"
  for title in ["Wide", "Hexagon", "Doubling"] {
    tab.back()
    wait(1s)
    expect text_of(tab, "h2") == title and not tab.is_visible(refusal)
  }
}

test "a round copies its link without a chat app's parameter, before a win and after it" {
  tab = open_link(hexagon_link().replace("#", "?fbclid=abc#"))
  if each(true, false) { plant(tab, [4, 10]) }
  tab.click("Copy link")
  link = tab.value("Link")
  expect tab.copied() == link and tab.is_visible("Copied. Send it to a friend.")
  expect link.starts_with("http") and link.ends_with(hexagon_link()) and not link.contains("fbclid")
}

test "copying a link gives the tile its words" {
  (first, second) = (open_link(hexagon_link()), open_link(hexagon_link(title: "Later")))
  first.click("Copy link")
  expect shelf_in(second) == ["Hexagon 30 pieces"]
}

test "the link that's shown can be selected, and keys in it make no move" {
  set_time_limit(2m)
  tab = open_link(hexagon_link())
  plant(tab, [4])
  tab.click("Copy link")
  tab.click("Link")
  for key in ["backspace", "h", "space"] { tab.press(key) }
  expect tab.is_focused("Link") and round_in(tab) == "Hexagon: 1, 4, 5, 7, 11. 3 of 3 stars"
}
