// Opens the game in a tab, at the point where a test begins.
import json
import test_tabs { BrowserTab, open_blank_tab }
import ../../rules/levels { levels }
import ../../rules/link { code_for }
import ../../rules/progress { Progress }
import ../../rules/rim { Rim }
import ../../rules/round { Round }
import ../../rules/shared { Layout, SharedPuzzle }
import ../../speaker { Speaker }
import ./notches { from_zero }
import ./playing { choose_tile, go_on, plant }
import ./saves { progress_key, settings_key }

pub data Silence {}

pub Silence is Speaker {
  fn play(self, _pitch: F64, _delay: F64, _length: F64) {}
}

// Opens the game for someone who has read the help.
pub fn open_game(browser: Str = "tab") -> BrowserTab { open_game_with(none, browser) }

// The same, but at another address.
pub fn open_link(address: Str, browser: Str = "tab") -> BrowserTab {
  open_game_with(none, browser, address: address)
}

// Opens the game for someone who has already won the first `count` levels.
pub fn open_game_after(count: Int) -> BrowserTab {
  var progress = Progress()
  for level in levels[..count] {
    var round = Round(level.request())
    for notch in level.missing { _ = round.plant(notch) }
    progress.record(level, round.as_won() else panic("not won"))
  }

  open_game_with(progress, "tab")
}

fn open_game_with(progress: Progress?, browser: Str, address: Str = "/") -> BrowserTab {
  tab = open_blank_tab(browser: browser)
  tab.store(:local, settings_key, `{"has_read_help":true}`)
  if progress is some(saved) { tab.store(:local, progress_key, json.encode(saved)) }

  tab.visit(address)
  tab
}

pub fn open_level(name: Str) -> BrowserTab {
  tab = open_game()
  choose_tile(tab, name)
  tab
}

// The second level has pegs at 1, 3, 5, 8 and 11, and wants 31 pieces.
pub fn open_second_level() -> BrowserTab {
  tab = open_game()
  plant(tab, [1, 2, 3, 4, 5])
  go_on(tab)
  tab
}

// The address of a puzzle.
pub fn link_to(
  title: Str,
  given: [Int],
  hidden: [Int],
  clue: Str = "",
  rim: Rim = :twelve,
) -> Text {
  layout = Layout.at(rim, from_zero(given), from_zero(hidden)) else panic("bad pegs")
  "/#{code_for(SharedPuzzle.from(layout, title, clue) else panic("bad words"))}"
}

pub fn hexagon_link(title: Str = "Hexagon") -> Text { link_to(title, [1, 5, 7, 11], [3, 9]) }

// The same link, as it was once copied from the page.
pub const copied_hexagon_link = "/#1WzEyLFswLDQsNiwxMF0sWzIsOF0sIkhleGFnb24iLCIiXQ.be3915a2"
