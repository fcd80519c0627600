// Helpers that play the game through the page, as a person would. They count notches from 1, as the
// page does.
import json
import test_tabs { BrowserTab, css, open_blank_tab, wait }
import ./rules/levels { levels }
import ./rules/link { code_for }
import ./rules/progress { Progress }
import ./rules/rim { Rim }
import ./rules/round { Round }
import ./rules/shared { Layout, SharedPuzzle }
import ./speaker { Speaker }

pub data Silence {}

pub Silence is Speaker {
  fn play(self, _pitch: F64, _delay: F64, _length: F64) {}
}

// Opens the game for someone who has read the help.
pub fn open_game(browser: Str = "tab") -> BrowserTab { open_game_with(none, browser) }

// The same, but at another address.
pub fn open_link(address: Str, browser: Str = "tab") -> BrowserTab {
  open_game_with(none, browser, address: address)
}

// The address of a puzzle.
pub fn link_to(
  title: Str,
  given: [Int],
  hidden: [Int],
  clue: Str = "",
  rim: Rim = :twelve,
) -> Text {
  layout = Layout.at(rim, from_zero(given), from_zero(hidden)) else panic("bad pegs")
  "/#{code_for(SharedPuzzle.from(layout, title, clue) else panic("bad words"))}"
}

pub fn hexagon_link(title: Str = "Hexagon") -> Text { link_to(title, [1, 5, 7, 11], [3, 9]) }

// The rules count notches from 0.
pub fn from_one(notches: [Int]) -> List<Int> { notches.map(notch => notch + 1) }

fn from_zero(notches: [Int]) -> List<Int> { notches.map(notch => notch - 1) }

// The title, the pegs, any rings and the stars.
pub fn round_in(tab: BrowserTab) -> Text {
  pegs = tab.name_of(css(".wheel")).cut_text("Pegs: ").1 else panic("no pegs")
  "{text_of(tab, "h2")}: {pegs} {tab.name_of(css(".stars"))}"
}

pub fn all_saved(tab: BrowserTab) -> List<(Text, Text?)> {
  tab.stored_keys(:local).sorted().map(key => (key, tab.stored(:local, key)))
}

// Opens the game for someone who has already won the first `count` levels.
pub fn open_game_after(count: Int) -> BrowserTab {
  var progress = Progress()
  for level in levels[..count] {
    var round = Round(level.request())
    for notch in level.missing { _ = round.plant(notch) }
    progress.record(level, round.as_won() else panic("not won"))
  }

  open_game_with(progress, "tab")
}

fn open_game_with(progress: Progress?, browser: Str, address: Str = "/") -> BrowserTab {
  tab = open_blank_tab(browser: browser)
  tab.store(:local, "thirty-one-slices.settings", `{"has_read_help":true}`)
  if progress is some(saved) {
    tab.store(:local, "thirty-one-slices.progress", json.encode(saved))
  }

  tab.visit(address)
  tab
}

pub fn text_of(tab: BrowserTab, selector: Str) -> Text { tab.texts(css(selector)).join("|") }

pub fn status_of(tab: BrowserTab) -> Text { text_of(tab, ".score [role=status]") }

// All that a screen reader reads out when it changes.
pub fn live_texts(tab: BrowserTab) -> List<Text> { tab.texts(css("[role=status], [aria-live]")) }

// The notch that a screen reader was last told has a ring.
pub fn announced_ring(tab: BrowserTab) -> Int {
  news = text_of(tab, "[aria-live]").cut_text("A ring marks notch ").1 else panic("no ring")
  news.cut('.').0.to_int() else panic("no notch")
}

// The notch that the marker is drawn at.
pub fn marker_notch(tab: BrowserTab) -> Int {
  transform = tab.attribute(css(".marker"), "transform") else panic("no marker")
  degrees = transform.replace("rotate(", "").replace(")", "").to_float() else panic("{transform}")
  degrees.to_int_clamped() * tab.count(css(".notch")) / 360 + 1
}

pub fn wait_for_notch(tab: BrowserTab, notch: Int) {
  for _ in 0..200 {
    if marker_notch(tab) == notch { return }
    wait(100ms)
  }

  panic("the marker never reached notch {notch}")
}

pub fn plant(tab: BrowserTab, notches: [Int]) {
  for notch in notches {
    wait_for_notch(tab, notch)
    tab.press("space")
  }
}

pub fn go_on(tab: BrowserTab) {
  wait(1s)
  tab.press("space")
  wait(300ms)
}

pub fn choose_tile(tab: BrowserTab, name: Str) {
  tab.click("Gallery")
  tab.click(css(".tile", showing: name))
  wait(300ms)
}

// Opens the gallery, and reads its totals.
pub fn totals(tab: BrowserTab) -> Text {
  tab.click("Gallery")
  "{text_of(tab, "h2")}, {text_of(tab, "#star-total")}"
}

// Opens the gallery, and reads the names of the tiles that say "Half done".
pub fn half_done_tiles(tab: BrowserTab) -> List<Text> {
  tab.click("Gallery")
  tiles = tab.texts(css(".tile", showing: "Half done"))
  levels.map(level => level.name).filter(name => tiles.any(tile => tile.starts_with(name)))
}

// Opens the gallery, and reads each shared puzzle's tile.
pub fn shelf_in(tab: BrowserTab) -> List<Text> {
  tab.click("Gallery")
  tab.texts(css(".shelf .tile"))
}

// The second level has pegs at 1, 3, 5, 8 and 11, and wants 31 pieces.
pub fn open_second_level() -> BrowserTab {
  tab = open_game()
  plant(tab, [1, 2, 3, 4, 5])
  go_on(tab)
  tab
}

// An attribute of a shape, to the nearest whole number.
pub fn number(tab: BrowserTab, selector: Str, name: Str) -> Int {
  (tab.attribute(css(selector), name)?.to_float() else panic("no {name}")).round().to_int_clamped()
}
