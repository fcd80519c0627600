// A press can change what's under the pointer. These tests check that it still makes just one move.
import test_tabs { BoundingBox, BrowserTab, css, wait }
import ../rules/levels { levels }
import ../speaker { Speaker }
import ./helpers/opening { Silence, hexagon_link, open_game, open_game_after, open_link }
import ./helpers/playing { Device, go_on, middle_of, plant, touch, wait_for_notch }
import ./helpers/reading { circle_of, stars_of, status_of, text_of }

with test_tabs, Speaker = Silence {}

// Each of these buttons leads to Scallop, with nothing planted.
type WayIn = tile | help | play_again | next_window

// Gets as far as the button, and returns it.
fn approach(way: WayIn) -> (BrowserTab, Text) {
  tab = open_game_after(if way == :next_window { 10 } else { 11 })
  match way {
    :tile => tab.click("Gallery")
    :help => tab.click("How to play")
    :play_again => plant(tab, [3, 5])
    :next_window => plant(tab, [16])
  }

  wait(1s)
  button = match way {
    :tile => css(".tile", showing: "Scallop")
    :help => "Let's play"
    :play_again => "Play again"
    :next_window => "Next window"
  }

  (tab, button)
}

fn press_twice(tab: BrowserTab, button: Str, device: Device) {
  tab.focus(button)
  (x, y) = middle_of(tab.bounding_box(button))
  if device == :mouse { return tab.double_click(button) }
  for _ in 0..2 {
    if device == :finger { touch(tab, x, y, 60ms) } else { tab.press(device.name) }

    wait(120ms)
  }
}

fn expect_untouched(tab: BrowserTab) {
  expect text_of(tab, "h2") == "Scallop" and status_of(tab) == "2 pegs left to plant."
  expect stars_of(tab) == "3 of 3 stars"
  expect text_of(tab, "[aria-pressed=true]") == "Brisk"
}

test "a double press on the way into a circle makes no move there, and the next press does" {
  set_time_limit(2m)
  (tab, button) = approach(each(WayIn.all))
  press_twice(tab, button, each(Device.all))
  expect_untouched(tab)
  plant(tab, [2])
  expect status_of(tab) == "1 peg left to plant."
}

// Each tile lies over that button, which a half-done round has enabled.
test "a double press on a tile takes no peg out of its half-done round" {
  set_time_limit(2m)
  (index, button) = each((5, "Lift"), (6, "Start over"))
  tab = open_game_after(index)
  plant(tab, [5 - index % 2])
  before = circle_of(tab)
  under = tab.bounding_box(button)
  (x, y) = (under.x + under.width / 2.0, under.y + 8.0)
  tab.click("Gallery")
  wait(1s)
  tile = css(".tile", showing: levels[index].name)
  box = tab.bounding_box(tile)
  if each(Device.mouse, :finger) == :mouse {
    tab.point_at(tile, x - box.x, y - box.y)
    tab.double_click(tile)
  } else {
    for _ in 0..2 {
      touch(tab, x, y, 60ms)
      wait(120ms)
    }
  }

  expect circle_of(tab) == before and tab.is_enabled(button)
}

// The gallery comes up as the button goes down, with a tile where the button was.
test "a quick, slow or double press on To the Gallery opens no tile" {
  set_time_limit(2m)
  tab = open_link(hexagon_link())
  tab.resize(375, 900)
  plant(tab, [4, 10])
  wait(1s)
  (x, y) = middle_of(tab.bounding_box("To the Gallery"))
  if each(true, false) {
    press_twice(tab, "To the Gallery", each(Device.all))
  } else {
    touch(tab, x, y, each(60ms, 450ms))
  }

  expect text_of(tab, "h2") == "0 of 31 windows"
  middle = BoundingBox { x, y, width: 1.0, height: 1.0 }
  expect tab.bounding_boxes(css(".tile")).any(tile => tile.overlaps(middle))
}

test "a double press on Start a new circle doesn't answer its question" {
  set_time_limit(2m)
  tab = open_game_after(0)
  tab.click("Studio")
  plant(tab, [2, 3])
  tab.click("Glaze")
  press_twice(tab, "Start a new circle", each(Device.all))
  tab.press("escape")
  expect status_of(tab) == "A window of 2 pieces."
  go_on(tab)
  tab.click("Erase it")
  plant(tab, [4])
  expect circle_of(tab) == "A circle of 24 notches. Pegs: 4."
}

// On a short screen that has been scrolled, the question's buttons can come up under the finger.
test "the second half of a double tap doesn't erase a window" {
  tab = open_game_after(0)
  tab.click("Studio")
  plant(tab, [2, 3])
  tab.click("Glaze")
  tab.tap("Start a new circle")
  box = tab.bounding_box("Erase it")
  touch(tab, box.x + 10.0, box.y + 10.0, 60ms)
  expect status_of(tab) == "A window of 2 pieces."
  wait(1s)
  tab.tap("Erase it")
  expect tab.count(css(".peg")) == 0
}

// At each of these, a press on the main button takes away a line of text, so the controls move up.
table Shift   | heading: Str | status: Str                           | stars: Int {
  next_window | "Scallop"    | "2 pegs left to plant."               | 3
  lift        | "Lopsided"   | "1 peg left to plant."                | 2
  win         | "Lopsided"   | "Exactly 30. The window is finished!" | 1
}

fn approach_on_phone(shift: Shift) -> BrowserTab {
  tab = open_game_after(10)
  tab.resize(if shift == :next_window { 375 } else { 300 }, 700)
  match shift {
    :next_window => plant(tab, [16])
    :lift => plant(tab, [2])
    :win => tab.press("h")
  }

  if shift == :win { wait_for_notch(tab, 16) } else { wait(1s) }
  tab
}

test "a quick, slow or double tap at the main button's edge makes its move and no other" {
  set_time_limit(2m)
  shift = each(Shift.all)
  (across, taps, length) = each((0.2, 1, 60ms), (0.9, 1, 450ms), (0.2, 2, 60ms))
  tab = approach_on_phone(shift)
  box = tab.bounding_box(css("#main-button"))
  for _ in 0..taps {
    touch(tab, box.x + across * box.width, box.y + box.height - 4.0, length)
    wait(120ms)
  }

  expect text_of(tab, "h2") == shift.heading and status_of(tab) == shift.status
  expect stars_of(tab) == "{shift.stars} of 3 stars"
  expect text_of(tab, "[aria-pressed=true]") == "Brisk"

  // Without this, a change of layout could leave the test with nothing to find.
  expect tab.bounding_box(css("#main-button")).y < box.y - 10.0
}

test "a double press on the last peg doesn't skip the finished window" {
  tab = open_game()
  plant(tab, [1, 2, 3, 4])
  wait_for_notch(tab, 5)
  tab.click(css(".wheel"))
  tab.press("space")
  expect text_of(tab, "h2") == "Doubling"
  go_on(tab)
  expect text_of(tab, "h2") == "The Surprise"
}

test "a double press to go on doesn't plant a peg, but a quick lift and press does" {
  tab = open_game()
  plant(tab, [1, 2, 3, 4, 5])
  wait(1s)
  tab.double_click("Next window")
  expect text_of(tab, "h2") == "The Surprise" and tab.count(css(".peg")) == 5
  plant(tab, [2])
  tab.press("backspace")
  tab.press("space")
  expect tab.count(css(".peg")) == 6
}

test "on a phone, a tap on Next window doesn't also take a hint, and a later tap on Hint does" {
  tab = open_game_after(10)
  tab.resize(375, 667)
  plant(tab, [16])
  wait(1s)
  tab.finger_down("Next window", 40.0, 48.0)
  tab.finger_up()
  expect text_of(tab, "h2") == "Scallop" and stars_of(tab) == "3 of 3 stars"
  wait(300ms)
  tab.tap("Hint")
  expect stars_of(tab) == "1 of 3 stars"
}

test "a double click on a tile opens its level, and plants no peg" {
  tab = open_game()
  tab.click("Gallery")
  tab.double_click(css(".tile", showing: "Pinwheel"))
  expect text_of(tab, "h2") == "Pinwheel" and tab.count(css(".peg:not(.given)")) == 0
}
