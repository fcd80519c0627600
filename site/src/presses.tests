// A press can change what's under the pointer. These tests check that it still makes just one move.
import test_tabs { BrowserTab, css, wait }
import ./playing { Silence, open_game_after, plant_at, status_of, text_of }
import ./speaker { Speaker }

with test_tabs, Speaker = Silence {}

type Device = mouse | finger | space | enter

// Each of these buttons leads to Scallop, with nothing planted.
type WayIn = tile | help | play_again | next_window

// Gets as far as the button, and returns it.
fn approach(way: WayIn) -> (BrowserTab, Text) {
  tab = open_game_after(if way == :next_window { 10 } else { 11 })
  match way {
    :tile => tab.click("Gallery")
    :help => tab.click("How to play")
    :play_again => plant_at(tab, [2, 4])
    :next_window => plant_at(tab, [15])
  }

  wait(1s)
  button = match way {
    :tile => css(".tile", showing: "Scallop")
    :help => "Let's play"
    :play_again => "Play again"
    :next_window => "Next window"
  }

  (tab, button)
}

// The point is in the window, so whatever has moved there gets the touch.
fn touch(tab: BrowserTab, x: F64, y: F64, length: Duration) {
  surface = css(if tab.count(css("dialog")) > 0 { "dialog" } else { ".page" })
  box = tab.bounding_box(surface)
  tab.finger_down(surface, x - box.x, y - box.y)
  wait(length)
  tab.finger_up()
}

fn press_twice(tab: BrowserTab, button: Str, device: Device) {
  tab.focus(button)
  box = tab.bounding_box(button)
  if device == :mouse { return tab.double_click(button) }
  for _ in 0..2 {
    if device == :finger {
      touch(tab, box.x + box.width / 2.0, box.y + box.height / 2.0, 60ms)
    } else {
      tab.press(device.name)
    }

    wait(120ms)
  }
}

fn expect_untouched(tab: BrowserTab) {
  expect text_of(tab, "h2") == "Scallop" and status_of(tab) == "2 pegs left to plant."
  expect tab.name_of(css(".stars")) == "3 of 3 stars"
  expect text_of(tab, "[aria-pressed=true]") == "Brisk"
}

test "a double press on the way into a circle makes no move there, and the next press does" {
  set_time_limit(2m)
  (tab, button) = approach(each(WayIn.all))
  press_twice(tab, button, each(Device.all))
  expect_untouched(tab)
  plant_at(tab, [1])
  expect status_of(tab) == "1 peg left to plant."
}
