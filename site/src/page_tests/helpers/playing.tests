// Plays the game through the page, as a person would. Notches count from 1.
import test_tabs { BoundingBox, BrowserTab, css, wait }
import ../../drawing/geometry { polar }
import ../../rules/commission { Commission }
import ../../rules/rim { Rim }
import ./notches { from_one }
import ./reading { marker_notch }
import ./saves { sketchbook_key, sketchbook_with }

pub fn wait_for_notch(tab: BrowserTab, notch: Int) {
  for _ in 0..200 {
    if marker_notch(tab) == notch { return }
    wait(100ms)
  }

  panic("the marker never reached notch {notch}")
}

pub fn plant(tab: BrowserTab, notches: [Int]) {
  for notch in notches {
    wait_for_notch(tab, notch)
    tab.press("space")
  }
}

pub fn go_on(tab: BrowserTab) {
  wait(1s)
  tab.press("space")
  wait(300ms)
}

pub fn choose_tile(tab: BrowserTab, name: Str) {
  tab.click("Gallery")
  tab.click(css(".tile", showing: name))
  wait(300ms)
}

pub fn win_commission(tab: BrowserTab, number: Int) {
  plant(tab, from_one(Commission(number).request.missing()))
}

pub fn open_rim(tab: BrowserTab, notches: Int) {
  tab.click("Studio")
  tab.click("{notches} notches")
}

pub fn open_maker(tab: BrowserTab, notches: Int) {
  open_rim(tab, notches)
  tab.click("Make a puzzle")
}

// Opens the maker on a studio circle that has these pegs, and hides some of them.
pub fn make(tab: BrowserTab, rim: Rim, notches: [Int], hidden: [Int]) {
  tab.store(:local, sketchbook_key, sketchbook_with(rim, notches))
  open_maker(tab, rim.notches)
  for notch in hidden { tab.click("Hide peg {notch}") }
}

// Opens the maker on a window of 99 pieces in which no three lines meet.
pub fn make_freehand(tab: BrowserTab) {
  make(tab, :twenty_four, [1, 2, 5, 9, 13, 14, 18, 22], [2, 18])
}

// Returns the link's address.
pub fn copy_link(tab: BrowserTab) -> Text {
  tab.click("Copy link")
  expect tab.copied() == tab.value("Link")
  "/#{tab.value("Link").cut('#').1 else panic("no code")}"
}

pub type Device = mouse | finger | space | enter

// The point is in the window, so whatever has moved there gets the touch.
pub fn touch(tab: BrowserTab, x: F64, y: F64, length: Duration) {
  surface = css(if tab.count(css("dialog")) > 0 { "dialog" } else { ".page" })
  box = tab.bounding_box(surface)
  tab.finger_down(surface, x - box.x, y - box.y)
  wait(length)
  tab.finger_up()
}

pub fn middle_of(box: BoundingBox) -> (F64, F64) {
  (box.x + box.width / 2.0, box.y + box.height / 2.0)
}

pub fn click_in_place(tab: BrowserTab) {
  tab.pointer_down()
  tab.pointer_up()
}

// By hand, this plants at the notch. A step that named the circle would first scroll to all of it.
pub fn press_circle(tab: BrowserTab, notch: Int, pointer: Device) {
  circle = tab.bounding_box(css(".wheel"))
  (x, y) = middle_of(circle)
  at = polar(F64(notch - 1) / F64(tab.count(css(".notch"))), circle.width / 5.0)
  if pointer == :finger { return touch(tab, x + at.x, y + at.y, 0s) }
  page = tab.bounding_box(css(".page"))
  tab.point_at(css(".page"), x + at.x - page.x, y + at.y - page.y)
  click_in_place(tab)
}
