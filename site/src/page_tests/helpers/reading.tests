// Reads back what the page shows. Notches count from 1.
import test_tabs { BrowserTab, css }
import ../../rules/levels { levels }

pub fn text_of(tab: BrowserTab, selector: Str) -> Text { tab.texts(css(selector)).join("|") }

pub fn status_of(tab: BrowserTab) -> Text { text_of(tab, ".score [role=status]") }

pub fn stars_of(tab: BrowserTab) -> Text { tab.name_of(css(".stars")) }

pub fn circle_of(tab: BrowserTab) -> Text { tab.name_of(css(".wheel")) }

// The title, the pegs, any rings and the stars.
pub fn round_in(tab: BrowserTab) -> Text {
  pegs = circle_of(tab).cut_text("Pegs: ").1 else panic("no pegs")
  "{text_of(tab, "h2")}: {pegs} {stars_of(tab)}"
}

// All that a screen reader reads out when it changes.
pub fn live_texts(tab: BrowserTab) -> List<Text> { tab.texts(css("[role=status], [aria-live]")) }

// The notch that a screen reader was last told has a ring.
pub fn announced_ring(tab: BrowserTab) -> Int {
  news = text_of(tab, "[aria-live]").cut_text("A ring marks notch ").1 else panic("no ring")
  news.cut('.').0.to_int() else panic("no notch")
}

// The notch that the marker is drawn at.
pub fn marker_notch(tab: BrowserTab) -> Int {
  transform = tab.attribute(css(".marker"), "transform") else panic("no marker")
  degrees = transform.replace("rotate(", "").replace(")", "").to_float() else panic("{transform}")
  degrees.to_int_clamped() * tab.count(css(".notch")) / 360 + 1
}

// An attribute of a shape, to the nearest whole number.
pub fn number(tab: BrowserTab, selector: Str, name: Str) -> Int {
  (tab.attribute(css(selector), name)?.to_float() else panic("no {name}")).round().to_int_clamped()
}

pub fn center_of(tab: BrowserTab, selector: Str) -> List<Int> {
  [number(tab, selector, "cx"), number(tab, selector, "cy")]
}

// Where the top of the page is in the window, which is 0 until it's scrolled.
pub fn page_top(tab: BrowserTab) -> F64 { tab.bounding_box(css(".masthead")).y }

pub fn is_in_sight(tab: BrowserTab, selector: Str, window_height: Int) -> Bool {
  box = tab.bounding_box(css(selector))
  box.y >= 0.0 and box.y + box.height <= F64(window_height)
}

// The hidden pegs, the total, the title and the clue.
pub fn draft_in(tab: BrowserTab) -> List<Text> {
  [
    text_of(tab, ".choice[aria-pressed=true]"),
    tab.value("Pieces wanted"),
    tab.value("Title"),
    tab.value("Clue"),
  ]
}

// Opens the gallery, and reads its totals.
pub fn totals(tab: BrowserTab) -> Text {
  tab.click("Gallery")
  "{text_of(tab, "h2")}, {text_of(tab, "#star-total")}"
}

// Opens the gallery, and reads the names of the tiles that say "Half done".
pub fn half_done_tiles(tab: BrowserTab) -> List<Text> {
  tab.click("Gallery")
  tiles = tab.texts(css(".tile", showing: "Half done"))
  levels.map(level => level.name).filter(name => tiles.any(tile => tile.starts_with(name)))
}

// Opens the gallery, and reads each shared puzzle's tile.
pub fn shelf_in(tab: BrowserTab) -> List<Text> {
  tab.click("Gallery")
  tab.texts(css(".shelf .tile"))
}

// The selector of one of the first chapter's tiles, counted from 1.
pub fn porch_tile(place: Int) -> Text { ".chapter-porch .tile:nth-child({place})" }

pub fn stars_on(tab: BrowserTab, tile: Str) -> Text { tab.name_of(css("{tile} .stars")) }

// The path of the lines in a tile's window.
pub fn leading_on(tab: BrowserTab, tile: Str) -> Text {
  tab.attribute(css("{tile} path.leading"), "d") else panic("no lines")
}
