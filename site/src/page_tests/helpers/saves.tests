// Reads and writes the browser's storage, behind the page's back.
import json
import test_tabs { BrowserTab }
import ../../rules/rim { Rim }
import ../../rules/sketch { Sketch, Sketchbook }
import ./notches { from_zero }

// These are written out, and not imported, so that a change of key in saved.stet fails the tests.
pub const settings_key = "thirty-one-slices.settings"
pub const progress_key = "thirty-one-slices.progress"
pub const sketchbook_key = "thirty-one-slices.sketchbook"
pub const half_done_key = "thirty-one-slices.half-done"
pub const shelf_key = "thirty-one-slices.shelf"

pub fn all_saved(tab: BrowserTab) -> List<(Text, Text?)> {
  tab.stored_keys(:local).sorted().map(key => (key, tab.stored(:local, key)))
}

pub fn saved_outside_shelf(tab: BrowserTab) -> List<(Text, Text?)> {
  all_saved(tab).filter(((key, _)) => key != shelf_key)
}

// This takes the place of all the progress that's saved.
pub fn store_commissions(tab: BrowserTab, finished: Int) {
  tab.store(:local, progress_key, "\{\"commissions\":{finished}}")
}

// The saved text of a studio that has just this circle.
pub fn sketchbook_with(rim: Rim, notches: [Int], is_glazed: Bool = false) -> Text {
  var sketch = Sketch(rim), book = Sketchbook()
  for notch in from_zero(notches) { sketch.plant(notch) }
  if is_glazed { sketch.toggle_glaze() }
  book.keep(sketch)
  json.encode(book)
}
