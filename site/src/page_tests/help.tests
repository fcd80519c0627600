// "How to play".
import test_tabs { css, open_tab, wait }
import ../speaker { Speaker }
import ./helpers/opening { Silence, open_game }
import ./helpers/playing { plant }
import ./helpers/reading { marker_notch, round_in }

with test_tabs, Speaker = Silence {}

test "a new player gets the help once, and the marker waits behind it" {
  tab = open_tab("/")
  expect tab.texts(css("dialog figcaption")) == ["1", "2", "4", "8", "16", "31", "30"]
  expect tab.has_text(css("dialog"), "Make a puzzle") and tab.has_text(css("dialog"), "Shared")
  expect tab.has_text(css("dialog"), "Pieces wanted")
  tab.press("space")
  wait(2s)
  tab.press("escape")
  expect marker_notch(tab) == 1 and tab.count(css(".peg")) == 0
  tab.reload()
  expect not tab.is_visible("Let's play")
  tab.click("How to play")
  expect tab.is_visible("Let's play")
}

test "behind the help the marker waits and the keys do nothing, and then the round goes on" {
  tab = open_game()
  plant(tab, [1, 2])
  tab.click("How to play")
  for key in ["h", "backspace"] { tab.press(key) }
  wait(2s)
  expect marker_notch(tab) == 2
  tab.press("escape")
  wait(1s)
  plant(tab, [9])
  expect round_in(tab) == "Doubling: 1, 2, 9. 3 of 3 stars"
}
