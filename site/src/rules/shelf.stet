// The shared puzzles that a player has opened or made, as they're saved in the browser. Each keeps
// its own round and window here, well away from the levels'.
import json { Json }
import ./answers { is_answer }
import ./kept { Finished, Win, attempt_to_keep, is_kept_as, round_from, win_to_keep }
import ./round { Attempt, Move, Round }
import ./salvage
import ./shared { Layout, SharedPuzzle }

pub data Entry { puzzle: SharedPuzzle, attempt: Attempt? = none, win: Win? = none }
Entry is Json

pub fn Entry.round(self) -> Round {
  claim result.request == @puzzle.layout.request() and result.stage() != :won

  round_from(@puzzle.layout.request(), @attempt)
}

pub fn Entry.finished(self) -> Finished? {
  claim if result is some(window) { is_answer(@puzzle.layout.request(), window.pegs) }

  @win?.window_for(@puzzle.layout.request())
}

// Returns the round as the move leaves it.
fn Entry.play(edit self, move: Move) -> Round {
  claim result == (old self).round().after(move) and @puzzle == old @puzzle
  claim if @round() returns next { is_kept_as(result, next) }

  // A win leaves the newest window with the best stars, and no other move touches them.
  claim if result.stage() != :won { @win == old @win }
  claim if result.stage() == :won and @finished() returns read {
    read is some(window)
      and window.pegs == result.pegs
      and window.stars == max(result.stars(), (old self).finished()?.stars else 1)
  }

  round = @round().after(move)
  @attempt = attempt_to_keep(round)
  if round.as_won() is some(won) { @win = win_to_keep(won, @finished()) }
  round
}

// The latest to be added comes first.
pub type Shelf { pub readonly entries: List<Entry> = [] }
  // A puzzle has only one tile.
  // allow(slow-guard): a shelf is read by `read_shelf`, and never decoded whole.
  claim every later in 0..@entries.size {
    every earlier in 0..later {
      @entries[earlier].puzzle.layout != @entries[later].puzzle.layout
    }
  }

pub Shelf is Json

pub fn Shelf.new() -> Shelf { Shelf {} }

// Each entry has a line of its own, so even one that's no longer JSON spoils no other.
pub fn write_shelf(shelf: Shelf) -> Text {
  shelf.entries.map(entry => json.encode(entry)).join("\n")
}

// This is none if no line can be read, and then the browser sets the text aside.
pub fn read_shelf(text: Str) -> Shelf? {
  var shelf = Shelf()
  for line in text.lines() {
    entry = read_entry(line) else continue
    if shelf.place_of(entry.puzzle.layout) is none { shelf.entries.push(entry) }
  }

  if shelf.entries.is_empty() and not text.is_empty() { none } else { shelf }
}

// A damaged round or window doesn't cost its puzzle.
fn read_entry(line: Str) -> Entry? {
  document = try salvage.parse(line)
  Entry {
    puzzle: try salvage.entry<SharedPuzzle>(document.at("puzzle")),
    attempt: salvage.entry<Attempt>(document.at("attempt")),
    win: salvage.entry<Win>(document.at("win")),
  }
}

fn Shelf.place_of(self, layout: Layout) -> Int? {
  @entries.find_where(entry => entry.puzzle.layout == layout)
}

pub fn Shelf.round(self, layout: Layout) -> Round {
  claim result.request == layout.request() and result.stage() != :won

  place = @place_of(layout) else return Round(layout.request())
  @entries[place].round()
}

// A puzzle that's there already only takes the new words.
pub fn Shelf.add(edit self, puzzle: SharedPuzzle) {
  claim every place, entry in old @entries {
    if entry.puzzle.layout == puzzle.layout {
      @entries == (old @entries).with_item_at(place, Entry { ..entry, puzzle })
    }
  }

  claim if every entry in old @entries { entry.puzzle.layout != puzzle.layout } {
    @entries == [Entry { puzzle }] + old @entries
  }

  match @place_of(puzzle.layout) {
    some(place) => @entries[place].puzzle = puzzle
    none => @entries.insert(0, Entry { puzzle })
  }
}

pub fn Shelf.remove(edit self, layout: Layout) {
  claim @entries == (old @entries).filter(entry => entry.puzzle.layout != layout)
  claim if @round(layout) returns round { round == Round(layout.request()) }

  @entries.retain(entry => entry.puzzle.layout != layout)
}

// Returns the round as the move leaves it. If another tab has removed the puzzle, a move that does
// something puts it back.
pub fn Shelf.play(edit self, puzzle: SharedPuzzle, move: Move) -> Round {
  claim result == (old self).round(puzzle.layout).after(move)
  claim if @round(puzzle.layout) returns next { is_kept_as(result, next) }

  // No puzzle leaves the shelf, changes its words or passes another, and no other is touched.
  claim @entries.size == old @entries.size
    or (@entries.size == old @entries.size + 1 and @entries[0].puzzle == puzzle)

  claim every place, entry in old @entries {
    now = @entries[place + @entries.size - old @entries.size]
    now.puzzle == entry.puzzle and (entry.puzzle.layout == puzzle.layout or now == entry)
  }

  if @place_of(puzzle.layout) is some(place) { return @entries[place].play(move) }
  var entry = Entry { puzzle }
  round = entry.play(move)
  if round.is_begun() { @entries.insert(0, entry) }
  round
}
