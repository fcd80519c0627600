// The puzzle that's being made. It waits here until the studio's circle changes, or a reload.
import ./game
import ./rules/draft { Draft, puzzle_from, read_total }
import ./rules/odds { Survey }
import ./rules/pieces { count_pieces }

pub var draft: Draft? = none
pub var total = ""
pub var title = ""
pub var clue = ""

// Whether the latest choice would have hidden a peg too many.
pub var was_refused = false

pub live can_start = Draft.from(game.sketch.pegs) is not none
live survey = @draft?.layout().map(layout => Survey(layout))
pub live pieces_wanted = read_total(@total)
pub live odds = if @pieces_wanted is some(pieces) { @survey?.odds(pieces) } else { none }

pub live puzzle = if @survey is some(survey) {
  puzzle_from(survey, @total, @title, @clue)
} else {
  none
}

// The link is for the pegs and the total that the maker shows.
tested claim if @puzzle is some(puzzle) {
  @draft?.layout() is some(shown)
    and puzzle.layout.given == shown.given
    and puzzle.layout.hidden.size == shown.hidden.size
    and puzzle.layout.request().pieces == @pieces_wanted
}

pub fn start() {
  fresh = Draft.from(game.sketch.pegs) else return
  if @draft?.pegs != fresh.pegs {
    @draft = fresh
    @total = "{count_pieces(fresh.pegs)}"
    @title = ""
    @clue = ""
  }

  @was_refused = false
  game.show(:maker)
}

pub fn toggle(notch: Int) {
  if edit @draft is some(draft) { @was_refused = not draft.toggle(notch) }
}

pub fn set_total(total: Str) { @total = total }

pub fn set_title(title: Str) { @title = title }

pub fn set_clue(clue: Str) { @clue = clue }
