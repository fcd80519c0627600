import test_tabs { css, open_tab, wait }
import ./page_tests/helpers/opening { Silence, open_game, open_game_after }
import ./page_tests/helpers/playing { plant }
import ./page_tests/helpers/reading { is_in_sight, marker_notch }
import ./speaker { Speaker }

with test_tabs, Speaker = Silence {}

test "a new player gets the help once, and the marker waits behind it" {
  tab = open_tab("/")
  expect tab.texts(css("dialog figcaption")) == ["1", "2", "4", "8", "16", "31", "30"]
  expect tab.has_text(css("dialog"), "Make a puzzle") and tab.has_text(css("dialog"), "Shared")
  expect tab.has_text(css("dialog"), "Pieces wanted")
  tab.press("space")
  wait(2s)
  tab.press("escape")
  expect marker_notch(tab) == 1 and tab.count(css(".peg")) == 0
  tab.reload()
  expect not tab.is_visible("Let's play")
  tab.click("How to play")
  expect tab.is_visible("Let's play")
}

test "a peg chimes, unless the sound has been turned off" {
  tab = open_game()
  plant(tab, [3])
  expect Speaker.play.calls.size == 1
  tab.click("Turn the sound off")
  tab.reload()
  plant(tab, [5])
  expect Speaker.play.calls.size == 1 and tab.is_visible("Turn the sound on")
}

test "on a phone, the request, the circle and the button all fit on the first screen" {
  set_time_limit(2m)
  tab = open_game_after(29)
  tab.resize(375, 667)
  for screen in ["Play", "Endless", "Studio"] {
    tab.click(screen)
    expect not tab.overflows_horizontally(css("html"))
    for part in ["#pieces", ".wheel", ".score [role=status]", "#main-button"] {
      expect is_in_sight(tab, part, 667)
    }
  }

  tab.click("Gallery")
  expect not tab.overflows_horizontally(css("html"))
}

test "on a phone that's held sideways, the circle and the controls fit on the screen" {
  set_time_limit(2m)
  tab = open_game_after(1)
  tab.resize(800, 390)
  for screen in ["Play", "Endless", "Studio"] {
    tab.click(screen)
    expect not tab.overflows_horizontally(css("html"))
    for part in [".wheel", "#main-button", ".aids"] { expect is_in_sight(tab, part, 390) }
  }
}

test "on a desktop, the pace buttons fill their row" {
  set_time_limit(2m)
  tab = open_game()
  for width in [900, 1280, 1920] {
    tab.resize(width, 800)
    (paces, row) = (tab.bounding_box(css(".aids .segmented")), tab.bounding_box(css(".controls")))
    expect paces.x == row.x and paces.width == row.width
  }
}

test "no run of clicks, keys and reloads breaks the page" {
  set_time_limit(2m)
  tab = open_game()
  tab.click(each("Play", "Endless", "Studio"))
  tab.run_random_steps(60)
  expect tab.title() == "Thirty-One Slices"
}
