// Helpers that play the game through the page, as a person would.
import json
import test_tabs { BrowserTab, css, open_tab, wait }
import ./rules/levels { levels }
import ./rules/progress { Progress, Win }

pub fn open_game() -> BrowserTab {
  tab = open_tab("/")
  if tab.is_visible("Let's play") { tab.click("Let's play") }
  tab
}

// Opens the game for someone who has already won the first `count` levels.
pub fn open_game_after(count: Int) -> BrowserTab {
  var progress = Progress {}
  for level in levels[..count] {
    progress.record(level.name, Win { notches: level.given + level.missing, stars: 3 })
  }

  tab = open_game()
  tab.store(:local, "thirty-one-slices.progress", json.encode(progress))
  tab.reload()
  tab
}

pub fn text_of(tab: BrowserTab, selector: Str) -> Text { tab.texts(css(selector)).join("|") }

pub fn status(tab: BrowserTab) -> Text { text_of(tab, ".score [role=status]") }

// The notch that the marker is drawn at.
pub fn marker_notch(tab: BrowserTab) -> Int {
  transform = tab.attribute(css(".marker"), "transform") else panic("no marker")
  degrees = transform.replace("rotate(", "").replace(")", "").to_float() else panic("{transform}")
  degrees.to_int_clamped() * tab.count(css(".notch")) / 360
}

pub fn wait_for_notch(tab: BrowserTab, notch: Int) {
  for _ in 0..200 {
    if marker_notch(tab) == notch { return }
    wait(100ms)
  }

  panic("the marker never reached notch {notch}")
}

pub fn plant_at(tab: BrowserTab, notches: [Int]) {
  for notch in notches {
    wait_for_notch(tab, notch)
    tab.press("space")
  }
}

pub fn go_on(tab: BrowserTab) {
  wait(1s)
  tab.press("space")
  wait(300ms)
}
