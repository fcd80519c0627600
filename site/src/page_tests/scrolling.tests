// The page scrolls when the player scrolls it or opens a screen, and not when they plant a peg.
import random
import test_tabs { BrowserTab, css, open_tab, wait }
import ../rules/levels { levels }
import ../rules/rim { Rim }
import ../speaker { Speaker }
import ./helpers/notches { from_one }
import ./helpers/opening { Silence, hexagon_link, open_game, open_game_after, open_link }
import ./helpers/playing {
  Device, choose_tile, click_in_place, copy_link, make, open_rim, plant, press_circle,
  wait_for_notch,
}
import ./helpers/reading { is_in_sight, page_top, round_in, text_of }

with test_tabs, Speaker = Silence {}

test "two clicks on the circle of a small window each plant, and it doesn't move" {
  set_time_limit(2m)
  tab = open_game()
  tab.resize(640, 480)
  plant(tab, [1, 2, 3])
  circle = tab.bounding_box(css(".wheel"))
  tab.point_at(css(".page"), 220.0, 340.0)
  for notch in [5, 8] {
    wait_for_notch(tab, notch)
    click_in_place(tab)
    expect tab.bounding_box(css(".wheel")) == circle
  }

  expect round_in(tab) == "Doubling: 1, 2, 3, 5, 8. 3 of 3 stars"
    and text_of(tab, "#pieces") == "16"
  expect tab.is_visible("Next window")
}

test "a circle that's been scrolled to stays put for a click, and for Space after it" {
  set_time_limit(2m)
  tab = open_game()
  tab.resize(480, 270)
  tab.scroll_by(css("html"), 0.0, tab.bounding_box(css(".wheel")).y.floor())
  circle = tab.bounding_box(css(".wheel"))
  expect circle.y >= 0.0 and circle.y + circle.height <= 270.0
  tab.point_at(css(".wheel"), 0.0, 0.0)
  click_in_place(tab)
  expect tab.count(css(".peg")) == 1 and tab.bounding_box(css(".wheel")) == circle
  plant(tab, [6])
  expect tab.count(css(".peg")) == 2 and tab.bounding_box(css(".wheel")) == circle
}

test "a click on Endless in a small window leaves the commission's title and total in sight" {
  set_time_limit(2m)
  tab = open_game()
  tab.resize(640, 360)
  tab.click("Endless")
  wait(1s)
  expect text_of(tab, "h2") == "Commission 1" and text_of(tab, "#wanted") == "30"
  for part in ["h2", "#wanted"] { expect is_in_sight(tab, part, 360) }
}

// A peg can change the page's length, as the loupe comes and goes and the status wraps.
test "no press on the circle moves it, in any window, however far that's scrolled" {
  set_time_limit(3m)
  var rng = random.new(each(0..12))
  (pointer, is_studio) = (each(Device.mouse, :finger), rng.below(2) == 0)
  (width, height, level) = (320 + rng.below(700), 240 + rng.below(460), levels[23 + rng.below(8)])
  tab = open_game()
  tab.set_reduced_motion(true)
  tab.click("By hand")
  if is_studio { open_rim(tab, 30) } else { choose_tile(tab, level.name) }

  tab.resize(width, height)
  notches = if is_studio { rng.sample(Rim.thirty.all_notches(), 12) } else { copy level.missing }
  for notch in from_one(notches) {
    // The circle's middle goes near the top of the window or the bottom, if the page goes that far.
    box = tab.bounding_box(css(".wheel"))
    middle = if rng.below(4) == 0 { F64(height) - box.height / 4.0 } else { box.height / 4.0 }
    tab.scroll_by(css("html"), 0.0, (box.y + box.height / 2.0 - middle).round())
    circle = tab.bounding_box(css(".wheel"))
    press_circle(tab, notch, pointer)
    wait(100ms)
    expect tab.bounding_box(css(".wheel")) == circle
  }

  expect tab.count(css(".wheel.finished")) == 1
}

// The Great Rose has the widest figures, and on a phone they're above the circle.
test "the figures don't push the circle down as they grow" {
  set_time_limit(2m)
  tab = open_game_after(30)
  tab.click("By hand")
  tab.resize(each(280, 300, 320), 700)
  circle = tab.bounding_box(css(".wheel"))
  for notch in from_one(levels[30].missing) { press_circle(tab, notch, :finger) }
  expect text_of(tab, "#lost") == "106 goal 106" and tab.bounding_box(css(".wheel")) == circle
}

// Another choice takes away the link, which is at the foot of the page.
test "a tap on a peg in the maker leaves its circle where it is" {
  set_time_limit(2m)
  (width, height) = each((375, 667), (800, 390))
  tab = open_game()
  tab.resize(width, height)
  make(tab, :twelve, [1, 3, 5, 7, 9, 11], [3])
  _ = copy_link(tab)
  circle = tab.bounding_box(css(".window"))
  expect page_top(tab) < 0.0
  tab.tap("Hide peg 7")
  expect not tab.is_visible("Link") and tab.bounding_box(css(".window")) == circle
}

// Each is reached from the one before.
const tour: List<(Text, Text)> = [
  ("Let's play", "Hexagon"),
  ("To the Gallery", "0 of 31 windows"),
  (css(".shelf .tile"), "Hexagon"),
  ("Endless", "Commission 1"),
  ("Gallery", "0 of 31 windows"),
  (css(".tile", showing: "Crown"), "Crown"),
  ("Studio", "The Studio"),
  ("Make a puzzle", "Make a puzzle"),
  ("Back to the Studio", "The Studio"),
  ("Play", "Crown"),
  ("Play", "Crown"),
]

fn expect_top(tab: BrowserTab, title: Str) {
  wait(1s)
  expect text_of(tab, "h2") == title and page_top(tab) == 0.0
}

test "every way into a screen shows it from its top, by mouse, finger or key" {
  set_time_limit(3m)
  (width, height) = each((480, 270), (320, 400), (800, 240))
  device = each(Device.mouse, :finger, :enter)
  tab = open_tab(hexagon_link())
  tab.resize(width, height)
  for (button, title) in tour {
    if button == "To the Gallery" { plant(tab, [3, 9]) }
    if button == "Make a puzzle" {
      tab.focus("Plant a peg")
      plant(tab, [1, 2, 3, 4, 5, 6])
    }

    wait(1s)

    // The masthead's buttons are still in sight after this, and the rest are scrolled to.
    if button != "Let's play" { tab.scroll_by(css("html"), 0, 3) }
    match device {
      :mouse => tab.click(button)
      :finger => tab.tap(button)
      :space | :enter => tab.press_in(button, device.name)
    }

    expect_top(tab, title)
  }
}

test "a screen that the address opens is shown from its top" {
  set_time_limit(2m)
  tab = open_link(hexagon_link())
  tab.resize(480, 270)
  for (step, title) in [
    ("reload", "Hexagon"),
    (hexagon_link(title: "Another"), "Another"),
    ("back", "Hexagon"),
    ("forward", "Another"),
    ("/", "Doubling"),
    ("reload", "Doubling"),
    (hexagon_link(), "Hexagon"),
    ("back", "Doubling"),
    ("forward", "Hexagon"),
    ("/#1", "Doubling"),
  ] {
    tab.scroll_by(css("html"), 0, 2000)
    expect page_top(tab) < -100.0
    match step {
      "reload" => tab.reload()
      "back" => tab.back()
      "forward" => tab.forward()
      else => tab.visit(step)
    }

    expect_top(tab, title)
  }
}

test "a link that's pasted into a far-scrolled tab opens at the top, and is one step for Back" {
  set_time_limit(2m)
  tab = open_game()
  tab.resize(375, 667)
  tab.click("Gallery")
  tab.scroll_by(css("html"), 0, 2000)
  expect page_top(tab) < -1000.0
  tab.visit(hexagon_link())
  wait(1s)
  expect page_top(tab) == 0.0 and tab.is_focused("Plant a peg")
  tab.back()
  wait(1s)
  expect tab.address() == "/" and text_of(tab, "h2") == "Doubling"
}
