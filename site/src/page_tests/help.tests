// "How to play".
import test_tabs { css, open_tab, wait }
import ../speaker { Speaker }
import ./helpers/opening { Silence }
import ./helpers/reading { marker_notch }

with test_tabs, Speaker = Silence {}

test "a new player gets the help once, and the marker waits behind it" {
  tab = open_tab("/")
  expect tab.texts(css("dialog figcaption")) == ["1", "2", "4", "8", "16", "31", "30"]
  expect tab.has_text(css("dialog"), "Make a puzzle") and tab.has_text(css("dialog"), "Shared")
  expect tab.has_text(css("dialog"), "Pieces wanted")
  tab.press("space")
  wait(2s)
  tab.press("escape")
  expect marker_notch(tab) == 1 and tab.count(css(".peg")) == 0
  tab.reload()
  expect not tab.is_visible("Let's play")
  tab.click("How to play")
  expect tab.is_visible("Let's play")
}
