// The marker, and the buttons and keys that steer it and plant at it.
import test_tabs { BrowserTab, css, wait }
import ../speaker { Speaker }
import ./helpers/opening { Silence, open_game }
import ./helpers/playing { choose_tile, open_rim, plant, wait_for_notch }
import ./helpers/reading { circle_of, marker_notch, number, round_in }

with test_tabs, Speaker = Silence {}

test "the marker steps round the rim, and can be turned back" {
  tab = open_game()
  wait(1100ms)
  expect marker_notch(tab) == 4
  tab.press("left")
  wait(1440ms)
  expect marker_notch(tab) == 12
  tab.click("Clockwise")
  wait(360ms)
  expect marker_notch(tab) == 1
}

test "the button plants as it goes down, and not again as it comes up" {
  tab = open_game()
  tab.hover("Plant a peg")
  tab.pointer_down()
  wait(1s)
  tab.pointer_up()
  expect tab.count(css(".peg")) == 1 and number(tab, ".peg", "cy") == -100
  tab.press_in("Plant a peg", "enter")
  expect tab.count(css(".peg")) == 2
  wait(1s)
  tab.click(css(".wheel"))
  expect tab.count(css(".peg")) == 3
}

test "each pace has its own speed, and the choice is kept" {
  (pace, notch) = each(("By hand", 1), ("Slow", 4), ("Brisk", 6), ("Fast", 11))
  tab = open_game()
  tab.click(pace)
  tab.reload()
  wait(2s)
  expect marker_notch(tab) == notch
}

test "by hand, the arrows step the marker, and only they repeat when held" {
  tab = open_game()
  tab.click("By hand")
  tab.key_down("space")
  tab.key_down("left")
  tab.key_repeat("left")
  tab.key_repeat("space")
  expect marker_notch(tab) == 11
  expect circle_of(tab) == "A circle of 12 notches. Pegs: 1."
}

test "holding Enter on the button plants just one peg" {
  tab = open_game()
  tab.focus("Plant a peg")
  tab.key_down("enter")
  wait(1s)
  tab.key_repeat("enter")
  expect tab.count(css(".peg")) == 1
}

test "a tap chooses its own notch by hand, and otherwise plants at the marker" {
  (pace, planted) = each(("By hand", 4), ("Slow", 1))
  tab = open_game()
  tab.click(pace)
  tab.finger_down(css(".wheel"), 104.0, 5.0)
  tab.cancel_touch()
  expect circle_of(tab) == "A circle of 12 notches. Pegs: {planted}."
}

fn step_marker(tab: BrowserTab, steps: Int) {
  for _ in 0..steps { tab.press("right") }
}

test "the marker keeps its place between screens, until there's a new circle or another rim" {
  tab = open_game()
  tab.click("By hand")
  step_marker(tab, 4)
  tab.click("Gallery")
  for screen in ["Play", "Endless"] {
    tab.click(screen)
    expect marker_notch(tab) == 5
  }

  choose_tile(tab, "Doubling")
  expect marker_notch(tab) == 1
  step_marker(tab, 4)
  open_rim(tab, 24)
  expect marker_notch(tab) == 1
  tab.click("Play")
  expect marker_notch(tab) == 1
}

test "the gallery keeps the marker's place only on the rim of Play's level" {
  (rim, notch) = each((12, 5), (24, 1))
  tab = open_game()
  tab.click("By hand")
  open_rim(tab, rim)
  step_marker(tab, 4)
  for screen in ["Gallery", "Studio"] { tab.click(screen) }
  expect marker_notch(tab) == notch
}

test "a right click on the circle or the main button plants nothing" {
  tab = open_game()
  plant(tab, [1, 2])
  wait_for_notch(tab, 4)
  tab.right_click(css(each(".wheel", "#main-button")))
  expect round_in(tab) == "Doubling: 1, 2. 3 of 3 stars"
}
