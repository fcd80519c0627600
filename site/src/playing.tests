// Helpers that play the game through the page, as a person would.
import test_tabs { BrowserTab, css, open_tab, wait }

pub fn open_game() -> BrowserTab { open_tab("/") }

pub fn text_of(tab: BrowserTab, selector: Str) -> Text { tab.texts(css(selector)).join("|") }

pub fn status(tab: BrowserTab) -> Text { text_of(tab, ".score [role=status]") }

// The notch that the marker is drawn at.
pub fn marker_notch(tab: BrowserTab) -> Int {
  transform = tab.attribute(css(".marker"), "transform") else panic("no marker")
  degrees = transform.replace("rotate(", "").replace(")", "").to_float() else panic("{transform}")
  degrees.to_int_clamped() * tab.count(css(".notch")) / 360
}

pub fn wait_for_notch(tab: BrowserTab, notch: Int) {
  for _ in 0..200 {
    if marker_notch(tab) == notch { return }
    wait(100ms)
  }

  panic("the marker never reached notch {notch}")
}

pub fn plant_at(tab: BrowserTab, notches: [Int]) {
  for notch in notches {
    wait_for_notch(tab, notch)
    tab.press("space")
  }
}

pub fn go_on(tab: BrowserTab) {
  wait(1s)
  tab.press("space")
}
