// Which button has the focus, and so which one Space presses.
import test_tabs { css, wait }
import ../speaker { Speaker }
import ./helpers/opening { Silence, hexagon_link, open_game, open_game_after, open_link }
import ./helpers/playing { make, middle_of, plant, touch, wait_for_notch }
import ./helpers/reading { circle_of, round_in }
import ./helpers/saves { all_saved }

with test_tabs, Speaker = Silence {}

test "Space still plants after another button has been clicked" {
  tab = open_game()
  tab.click("Gallery")
  tab.click("Play")
  plant(tab, [2, 3])
  tab.click("Lift")
  plant(tab, [6])
  tab.click("How to play")
  tab.click("Let's play")
  plant(tab, [8])
  expect circle_of(tab) == "A circle of 12 notches. Pegs: 2, 6, 8."
}

test "Space presses a button that has been reached with the keyboard" {
  tab = open_game()
  plant(tab, [2])
  wait_for_notch(tab, 4)
  tab.press_in("Lift", "space")
  expect tab.count(css(".peg")) == 0 and tab.is_focused("Plant a peg")
}

test "after a tap on Lift, Space plants" {
  tab = open_game()
  tab.click(each("Play", "Studio"))
  plant(tab, [1, 2, 3])
  tab.tap("Lift")
  plant(tab, [6])
  expect circle_of(tab).ends_with("Pegs: 1, 2, 6.")
}

test "after a tap on Hint, Space plants and takes no second hint" {
  tab = open_game_after(3)
  tab.tap("Hint")
  plant(tab, [2])
  expect round_in(tab) == "Spokes: 1, 2, 4, 7, 10. 1 of 3 stars"
}

test "Space goes on pressing a button that has been tabbed to" {
  tab = open_game()
  tab.click("Studio")
  plant(tab, [1, 2, 3])
  for key in ["tab", "tab", "space", "space"] { tab.press(key) }
  expect circle_of(tab) == "A circle of 24 notches. Pegs: 1."
}

// This reads the buttons from the page, so it also covers any that are added.
test "after a tap on anything, Space works the main button, wherever the focus had been" {
  set_time_limit(3m)
  screen = each("Play", "Studio", "link")
  tab = open_game_after(3)
  tab.set_reduced_motion(true)
  if screen == "link" { tab.visit(hexagon_link()) } else { tab.click(screen) }
  plant(tab, [2])
  if screen == "Studio" { tab.click("Glaze") }
  (address, saves) = (tab.address(), all_saved(tab))
  for box in tab.bounding_boxes(css("button:enabled, .wheel")) {
    for (key, text) in saves { tab.store(:local, key, text) }
    tab.visit(address)
    if screen != "link" { tab.click(screen) }
    wait(600ms)
    tab.focus("Clockwise")
    (x, y) = middle_of(box)
    touch(tab, x, y, 60ms)
    wait(600ms)
    if tab.count(css("dialog")) > 0 { tab.tap(css("dialog button:last-of-type")) }
    expect tab.count(css(".gallery")) == 1 or tab.is_focused(css("#main-button"))
  }
}

test "a button that the keyboard uses up, or that opens a circle, passes the focus on" {
  tab = open_link(hexagon_link())
  plant(tab, [3])
  for button in ["Hint", "Start over"] {
    tab.press_in(button, "enter")
    expect tab.is_focused("Plant a peg")
  }

  plant(tab, [3, 9])
  tab.press_in("Play again", "enter")
  expect tab.is_focused("Plant a peg")
  for tile in ["Hexagon", "Spokes"] {
    tab.press_in("Gallery", "enter")
    tab.press_in(css(".tile", showing: tile), "enter")
    expect tab.is_focused("Plant a peg")
  }

  make(tab, :twelve, [1, 3, 5, 7, 9, 11], [])
  tab.press_in("Back to the Studio", "enter")
  expect tab.is_focused("Plant a peg")
}

test "any other button that the keyboard presses keeps the focus" {
  tab = open_game()
  plant(tab, [1, 2])
  for button in ["Lift", "Hint", "Clockwise", "Slow", "Endless", "Studio", "12 notches", "Glaze"] {
    tab.press_in(button, "enter")
    expect tab.is_focused(button)
  }
}

test "the main button gets the focus when the help closes, however it closes" {
  tab = open_game()
  tab.press_in("How to play", "enter")
  if each(true, false) { tab.press("escape") } else { tab.press_in("Let's play", "enter") }
  expect tab.is_focused("Plant a peg")
}
