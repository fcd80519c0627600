// What's drawn on the circle, and where.
import test_tabs { css }
import ../speaker { Speaker }
import ./helpers/opening { Silence, open_game, open_game_after, open_second_level }
import ./helpers/playing { go_on, plant, wait_for_notch }
import ./helpers/reading { center_of, number, status_of, text_of }

with test_tabs, Speaker = Silence {}

test "pegs and lines are drawn where the marker was" {
  tab = open_game()
  plant(tab, [4])
  expect center_of(tab, ".peg") == [100, 0]
  wait_for_notch(tab, 8)
  expect ["x1", "y1", "x2", "y2"].map(name => number(tab, ".preview", name)) == [-50, 87, 100, 0]
  tab.press("space")
  expect ["x1", "y1", "x2", "y2"].map(name => number(tab, ".line", name)) == [100, 0, -50, 87]
}

test "only a finished circle is colored, and it has a pane for each piece" {
  tab = open_second_level()
  plant(tab, [2])
  expect tab.count(css(".pane")) == 0
  go_on(tab)
  plant(tab, [7])
  expect tab.count(css(".pane")) == 31
}

test "a meeting is marked where it is, and its lost piece is accounted for" {
  tab = open_second_level()
  expect tab.texts(css(".tray li")) == ["1", "2", "4", "8", "16", "?"]
  expect text_of(tab, "#lost") == "0 goal 0" and tab.count(css(".jewel")) == 0

  // The lines 1-5, 3-8 and 4-11 then meet at (50, 50√3 - 100).
  plant(tab, [4])
  expect tab.texts(css(".tray li")) == ["1", "2", "4", "8", "16", "30"]
  expect text_of(tab, "#lost") == "1 goal 0" and text_of(tab, ".cost") == "−1"
  expect center_of(tab, ".jewel") == [50, -13]
}

test "a near miss isn't a meeting, and is magnified" {
  tab = open_game_after(23)
  expect not tab.is_visible(css(".loupe"))
  plant(tab, [25])
  expect text_of(tab, "#pieces") == "31" and tab.count(css(".jewel")) == 0
  expect tab.is_visible(css(".loupe")) and tab.count(css(".near-miss")) == 1

  // The ring and the loupe are both centered on the sliver, which is at about (-27, -53).
  expect center_of(tab, ".near-miss") == [-27, -53]
  view_box = tab.attribute(css(".loupe svg"), "viewBox") else panic("no viewBox")
  [x, y, width, height] =
    view_box.split(' ').list().filter_map(part => part.to_float()) else panic("bad viewBox")
  expect [(x + width / 2.0).round(), (y + height / 2.0).round()] == [-27.0, -53.0] and width < 2.0
  go_on(tab)
  plant(tab, [16])
  expect status_of(tab) == "Exactly 30. The window is finished!"
}

test "given pegs are told apart from the player's own" {
  tab = open_second_level()
  plant(tab, [7])
  expect tab.count(css(".peg.given")) == 5 and tab.count(css(".tray .given")) == 5
  expect number(tab, ".peg:not(.given)", "cy") == 100
}
