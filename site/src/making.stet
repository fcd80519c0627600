// The puzzles that are being made. Each rim's waits here until its circle changes, or a reload.
import ./game
import ./rules/draft { Draft, puzzle_from, read_total }
import ./rules/odds { Survey }
import ./rules/waiting { Form, Waiting }

var waiting = Waiting()

// The maker's own rim, so that choosing another in the studio doesn't start a slow count of odds.
var rim = game.sketch.pegs.rim

live form = @waiting.form(@rim)
pub live draft = @form?.draft
pub live total = @form?.total else ""
pub live title = @form?.title else ""
pub live clue = @form?.clue else ""

// Whether the latest choice would have hidden a peg too many.
pub var was_refused = false

pub live can_start = Draft.from(game.sketch.pegs) is not none
live survey = @draft?.layout().map(layout => Survey(layout))
pub live pieces_wanted = read_total(@total)
pub live odds = if @pieces_wanted is some(pieces) { @survey?.odds(pieces) } else { none }

pub live puzzle = if @survey is some(survey) {
  puzzle_from(survey, @total, @title, @clue)
} else {
  none
}

// The link is for the pegs and the total that the maker shows.
tested claim if @puzzle is some(puzzle) {
  @draft?.layout() is some(shown)
    and puzzle.layout.given == shown.given
    and puzzle.layout.hidden.size == shown.hidden.size
    and puzzle.layout.request().pieces == @pieces_wanted
}

pub fn start() {
  fresh = Draft.from(game.sketch.pegs) else return
  @rim = fresh.pegs.rim
  @waiting.start(fresh)
  @was_refused = false
  game.show(:maker)
}

fn change_form(change: fn(edit Form)) {
  var changed = copy @form else return
  change(edit changed)
  @waiting.keep(changed)
}

pub fn toggle(notch: Int) {
  change_form(form => @was_refused = not form.draft.toggle(notch))
}

pub fn set_total(total: Str) { change_form(form => form.total = total) }

pub fn set_title(title: Str) { change_form(form => form.title = title) }

pub fn set_clue(clue: Str) { change_form(form => form.clue = clue) }
