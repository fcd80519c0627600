// The page scrolls when the player scrolls it or opens a screen, and not when they plant a peg.
import test_tabs { BrowserTab, css, wait }
import ./playing { Silence, open_game, plant_numbered, round_in, text_of, wait_for_notch }
import ./speaker { Speaker }

with test_tabs, Speaker = Silence {}

fn click_in_place(tab: BrowserTab) {
  tab.pointer_down()
  tab.pointer_up()
}

test "two clicks on the circle of a small window each plant, and it doesn't move" {
  set_time_limit(2m)
  tab = open_game()
  tab.resize(640, 480)
  plant_numbered(tab, [1, 2, 3])
  circle = tab.bounding_box(css(".wheel"))
  tab.point_at(css(".page"), 220.0, 340.0)
  for notch in [4, 7] {
    wait_for_notch(tab, notch)
    click_in_place(tab)
    expect tab.bounding_box(css(".wheel")) == circle
  }

  expect round_in(tab) == "Doubling: 1, 2, 3, 5, 8. 3 of 3 stars"
    and text_of(tab, "#pieces") == "16"
  expect tab.is_visible("Next window")
}

test "a circle that's been scrolled to stays put for a click, and for Space after it" {
  set_time_limit(2m)
  tab = open_game()
  tab.resize(480, 270)
  tab.scroll_by(css("html"), 0.0, tab.bounding_box(css(".wheel")).y.floor())
  circle = tab.bounding_box(css(".wheel"))
  expect circle.y >= 0.0 and circle.y + circle.height <= 270.0
  tab.point_at(css(".wheel"), 0.0, 0.0)
  click_in_place(tab)
  expect tab.count(css(".peg")) == 1 and tab.bounding_box(css(".wheel")) == circle
  plant_numbered(tab, [6])
  expect tab.count(css(".peg")) == 2 and tab.bounding_box(css(".wheel")) == circle
}

test "a click on Endless in a small window leaves the commission's title and total in sight" {
  set_time_limit(2m)
  tab = open_game()
  tab.resize(640, 360)
  tab.click("Endless")
  wait(1s)
  expect text_of(tab, "h2") == "Commission 1" and text_of(tab, "#wanted") == "30"
  for part in ["h2", "#wanted"] {
    box = tab.bounding_box(css(part))
    expect box.y >= 0.0 and box.y + box.height <= 360.0
  }
}
