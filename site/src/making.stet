// The maker's drafts. Each rim's waits here until its circle changes, or a reload.
import ./guards
import ./rules/draft { Draft, Drafts, puzzle_from, read_total }
import ./rules/odds { Survey }
import ./rules/peg_choice { PegChoice }
import ./screens
import ./sketching

var drafts = Drafts()

// The maker's own rim, so that choosing another in the studio doesn't start a slow count of odds.
var rim = sketching.sketch.pegs.rim

live draft = @drafts.on(@rim)
pub live choice = @draft?.choice
pub live total = @draft?.total else ""
pub live title = @draft?.title else ""
pub live clue = @draft?.clue else ""

// Whether the latest choice would have hidden a peg too many.
pub var was_refused = false

pub live can_start = PegChoice.from(sketching.sketch.pegs) is not none
live survey = @choice?.layout().map(layout => Survey(layout))
pub live pieces_wanted = read_total(@total)
pub live odds = if @pieces_wanted is some(pieces) { @survey?.odds(pieces) } else { none }

pub live puzzle = if @survey is some(survey) {
  puzzle_from(survey, @total, @title, @clue)
} else {
  none
}

// The link is for the pegs and the total that the maker shows.
tested claim if @puzzle is some(puzzle) {
  @choice?.layout() is some(shown)
    and puzzle.layout.given == shown.given
    and puzzle.layout.hidden.size == shown.hidden.size
    and puzzle.layout.request().pieces == @pieces_wanted
}

pub fn start() {
  fresh = PegChoice.from(sketching.sketch.pegs) else return
  @rim = fresh.pegs.rim
  @drafts.start(fresh)
  @was_refused = false
  screens.go_to(:maker)
}

pub fn return_to_studio() {
  screens.go_to(:studio)
  guards.rest_after_press()
}

fn change_draft(change: fn(edit Draft)) {
  var changed = copy @draft else return
  change(edit changed)
  @drafts.keep(changed)
}

pub fn toggle(notch: Int) {
  change_draft(draft => @was_refused = not draft.choice.toggle(notch))
}

pub fn set_total(total: Str) { change_draft(draft => draft.total = total) }

pub fn set_title(title: Str) { change_draft(draft => draft.title = title) }

pub fn set_clue(clue: Str) { change_draft(draft => draft.clue = clue) }
