// What the browser keeps between visits.
import json { Json }
import storage
import ./rules/half_done { HalfDone, NamedRequest, read_half_done }
import ./rules/levels { Level }
import ./rules/marker { Pace }
import ./rules/progress { Progress, read_progress }
import ./rules/rim { Rim }
import ./rules/round { Move, Round, Won }
import ./rules/shared { Layout, SharedPuzzle }
import ./rules/shelf { Shelf, read_shelf, write_shelf }
import ./rules/sketch { Sketch, Sketchbook, read_sketchbook }

pub data Settings {
  pace: Pace = :brisk,
  has_read_help: Bool = false,
  is_muted: Bool = false,
  studio_rim: Rim = :twenty_four,
}

Settings is Json

live saved_settings = storage.slot("thirty-one-slices.settings", Settings {})

live saved_progress =
  storage.slot("thirty-one-slices.progress", Progress(), from_text: read_progress)

live saved_sketchbook =
  storage.slot("thirty-one-slices.sketchbook", Sketchbook(), from_text: read_sketchbook)

// Every move saves this, so it's kept apart from the finished windows.
live saved_half_done =
  storage.slot("thirty-one-slices.half-done", HalfDone(), from_text: read_half_done)

live saved_shelf =
  storage.slot("thirty-one-slices.shelf", Shelf(), from_text: read_shelf, to_text: write_shelf)

pub live settings = @saved_settings.value
pub live progress = @saved_progress.value
pub live sketchbook = @saved_sketchbook.value
pub live half_done = @saved_half_done.value
pub live shelf = @saved_shelf.value

// Where Play and Endless open.
pub live level_to_open = @half_done.level_to_resume() else @progress.first_unfinished()
pub live next_commission = Int(@progress.commissions) + 1

// Where a round is saved, and what its win counts toward.
pub type Source = level(Level, NamedRequest) | commission(Int, NamedRequest) | shared(SharedPuzzle)

pub fn round_for(source: Source) -> Round {
  match source {
    :level(_, named) | :commission(_, named) => @half_done.round(named)
    :shared(puzzle) => @shelf.round(puzzle.layout)
  }
}

// Saves a move, and any win that it makes, which it returns.
pub fn play(source: Source, move: Move) -> Won? {
  match source {
    :level(level, named) => {
      won = try play_half_done(named, move)
      @saved_progress.change(it => it.record(level, won))
      won
    }
    :commission(number, named) => {
      won = try play_half_done(named, move)
      if u32.of(number) is some(finished) {
        @saved_progress.change(it => it.record_commission(finished, won))
      }

      won
    }
    :shared(puzzle) => @saved_shelf.change(it => it.play(puzzle, move)).as_won()
  }
}

fn play_half_done(named: NamedRequest, move: Move) -> Won? {
  @saved_half_done.change(it => it.play(named, move)).as_won()
}

pub fn shelve(puzzle: SharedPuzzle) { @saved_shelf.change(it => it.add(puzzle)) }

pub fn unshelve(layout: Layout) { @saved_shelf.change(it => it.remove(layout)) }

pub fn mark_help_read() { @saved_settings.change(it => it.has_read_help = true) }

pub fn toggle_sound() { @saved_settings.change(it => it.is_muted = not it.is_muted) }

pub fn set_pace(pace: Pace) { @saved_settings.change(it => it.pace = pace) }

pub fn set_studio_rim(rim: Rim) { @saved_settings.change(it => it.studio_rim = rim) }

pub fn change_sketch<R: Owned>(rim: Rim, change: pure fn(edit Sketch) -> R) -> R {
  @saved_sketchbook.change(it => {
    var sketch = it.sketch(rim)
    outcome = change(edit sketch)
    it.keep(sketch)
    outcome
  })
}
