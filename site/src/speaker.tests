import test_tabs { css, open_tab, wait }

// The other page tests put a silent speaker in this one's place.
test "the browser's own speaker plays a chime without a fault" with test_tabs {
  tab = open_tab("/")
  tab.click("Let's play")
  wait(1s)
  tab.press("space")
  expect tab.count(css(".peg")) == 1
}
