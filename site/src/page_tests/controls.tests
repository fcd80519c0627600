// The marker, and the buttons and keys that steer it and plant at it.
import test_tabs { css, wait }
import ../speaker { Speaker }
import ./helpers/opening { Silence, open_game, open_game_after }
import ./helpers/playing { go_on, plant, wait_for_notch }
import ./helpers/reading { circle_of, marker_notch, number, round_in, stars_of, text_of }

with test_tabs, Speaker = Silence {}

test "the marker steps round the rim, and can be turned back" {
  tab = open_game()
  wait(1100ms)
  expect marker_notch(tab) == 4
  tab.press("left")
  wait(1440ms)
  expect marker_notch(tab) == 12
  tab.click("Clockwise")
  wait(360ms)
  expect marker_notch(tab) == 1
}

test "the button plants as it goes down, and not again as it comes up" {
  tab = open_game()
  tab.hover("Plant a peg")
  tab.pointer_down()
  wait(1s)
  tab.pointer_up()
  expect tab.count(css(".peg")) == 1 and number(tab, ".peg", "cy") == -100
  tab.press_in("Plant a peg", "enter")
  expect tab.count(css(".peg")) == 2
  wait(1s)
  tab.click(css(".wheel"))
  expect tab.count(css(".peg")) == 3
}

test "Space still plants after another button has been clicked" {
  tab = open_game()
  tab.click("Gallery")
  tab.click("Play")
  plant(tab, [2, 3])
  tab.click("Lift")
  plant(tab, [6])
  tab.click("How to play")
  tab.click("Let's play")
  plant(tab, [8])
  expect circle_of(tab) == "A circle of 12 notches. Pegs: 2, 6, 8."
}

test "Space presses a button that has been reached with the keyboard" {
  tab = open_game()
  plant(tab, [2])
  wait_for_notch(tab, 4)
  tab.press_in("Lift", "space")
  expect tab.count(css(".peg")) == 0 and tab.is_focused("Plant a peg")
}

test "a double press on the last peg doesn't skip the finished window" {
  tab = open_game()
  plant(tab, [1, 2, 3, 4])
  wait_for_notch(tab, 5)
  tab.click(css(".wheel"))
  tab.press("space")
  expect text_of(tab, "h2") == "Doubling"
  go_on(tab)
  expect text_of(tab, "h2") == "The Surprise"
}

test "each pace has its own speed, and the choice is kept" {
  (pace, notch) = each(("By hand", 1), ("Slow", 4), ("Brisk", 6), ("Fast", 11))
  tab = open_game()
  tab.click(pace)
  tab.reload()
  wait(2s)
  expect marker_notch(tab) == notch
}

test "by hand, the arrows step the marker, and only they repeat when held" {
  tab = open_game()
  tab.click("By hand")
  tab.key_down("space")
  tab.key_down("left")
  tab.key_repeat("left")
  tab.key_repeat("space")
  expect marker_notch(tab) == 11
  expect circle_of(tab) == "A circle of 12 notches. Pegs: 1."
}

test "a double press to go on doesn't plant a peg, but a quick lift and press does" {
  tab = open_game()
  plant(tab, [1, 2, 3, 4, 5])
  wait(1s)
  tab.double_click("Next window")
  expect text_of(tab, "h2") == "The Surprise" and tab.count(css(".peg")) == 5
  plant(tab, [2])
  tab.press("backspace")
  tab.press("space")
  expect tab.count(css(".peg")) == 6
}

test "holding Enter on the button plants just one peg" {
  tab = open_game()
  tab.focus("Plant a peg")
  tab.key_down("enter")
  wait(1s)
  tab.key_repeat("enter")
  expect tab.count(css(".peg")) == 1
}

test "on a phone, a tap on Next window doesn't also take a hint, and a later tap on Hint does" {
  tab = open_game_after(10)
  tab.resize(375, 667)
  plant(tab, [16])
  wait(1s)
  tab.finger_down("Next window", 40.0, 48.0)
  tab.finger_up()
  expect text_of(tab, "h2") == "Scallop" and stars_of(tab) == "3 of 3 stars"
  wait(300ms)
  tab.tap("Hint")
  expect stars_of(tab) == "1 of 3 stars"
}

test "after a tap on Lift, Space plants" {
  tab = open_game()
  tab.click(each("Play", "Studio"))
  plant(tab, [1, 2, 3])
  tab.tap("Lift")
  plant(tab, [6])
  expect circle_of(tab).ends_with("Pegs: 1, 2, 6.")
}

test "after a tap on Hint, Space plants and takes no second hint" {
  tab = open_game_after(3)
  tab.tap("Hint")
  plant(tab, [2])
  expect round_in(tab) == "Spokes: 1, 2, 4, 7, 10. 1 of 3 stars"
}

test "Space goes on pressing a button that has been tabbed to" {
  tab = open_game()
  tab.click("Studio")
  plant(tab, [1, 2, 3])
  for key in ["tab", "tab", "space", "space"] { tab.press(key) }
  expect circle_of(tab) == "A circle of 24 notches. Pegs: 1."
}
