import test_tabs
import ../page_tests/helpers/opening { Silence, hexagon_link, open_link }
import ../page_tests/helpers/playing { plant }
import ../page_tests/helpers/reading { round_in, shelf_in }
import ../speaker { Speaker }

with test_tabs, Speaker = Silence {}

test "a round copies its link without a chat app's parameter, before a win and after it" {
  tab = open_link(hexagon_link().replace("#", "?fbclid=abc#"))
  if each(true, false) { plant(tab, [4, 10]) }
  tab.click("Copy link")
  link = tab.value("Link")
  expect tab.copied() == link and tab.is_visible("Copied. Send it to a friend.")
  expect link.starts_with("http") and link.ends_with(hexagon_link()) and not link.contains("fbclid")
}

test "copying a link gives the tile its words" {
  (first, second) = (open_link(hexagon_link()), open_link(hexagon_link(title: "Later")))
  first.click("Copy link")
  expect shelf_in(second) == ["Hexagon 30 pieces"]
}

test "the link that's shown can be selected, and keys in it make no move" {
  set_time_limit(2m)
  tab = open_link(hexagon_link())
  plant(tab, [4])
  tab.click("Copy link")
  tab.click("Link")
  for key in ["backspace", "h", "space"] { tab.press(key) }
  expect tab.is_focused("Link") and round_in(tab) == "Hexagon: 1, 4, 5, 7, 11. 3 of 3 stars"
}
