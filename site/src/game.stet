// The state of the game, and the moves that change it.
import router
import widgets/dialog
import widgets/toasts
import ./chimes
import ./drawing/colors { scheme_for, shared_scheme }
import ./drawing/panes { cut_panes }
import ./drawing/slivers { smallest_sliver }
import ./guards
import ./rules/commission { Commission }
import ./rules/half_done
import ./rules/levels { levels }
import ./rules/link
import ./rules/marker { Direction, Marker }
import ./rules/pieces { count_pieces, find_meetings, lost_pieces }
import ./rules/rim { Rim }
import ./rules/round { Move, Round, Won }
import ./rules/shared { SharedPuzzle }
import ./saved

// Those that have a title are in the masthead. A bench has the marker, and takes the game's keys.
pub table Screen | title: Str? | is_bench: Bool {
  levels         | "Play"      | true
  endless        | "Endless"   | true
  studio         | "Studio"    | true
  gallery        | "Gallery"   | false
  shared         | none        | true
  maker          | none        | false
}

pub table Refusal | message: Str {
  notch_taken     | "That notch already has a peg."
  circle_changed  | "The circle has changed, so nothing was erased."
}

pub var screen = Screen.levels
pub var is_help_open = not saved.settings.has_read_help

// Each screen has its own circle, which waits while the player is on another.
pub var level_index = saved.half_done.level_to_resume() else saved.progress.first_unfinished()
pub var commission_number = Int(saved.progress.commissions) + 1
var studio_rim = saved.settings.studio_rim

// This one is there only while it's showing.
pub var shared_puzzle: SharedPuzzle? = none

// A win ends the round that's saved, so the tab that made it holds it until the player goes on.
var won_level: Won? = none
var won_commission: Won? = none
var won_shared: Won? = none

pub var marker = Marker(levels[@level_index].chapter.rim)

// Why the latest press did nothing.
pub var refusal: Refusal? = none

pub live level = levels[@level_index]
pub live commission = Commission(@commission_number)
live named_level = half_done.named_level(@level)
live named_commission = half_done.named_commission(@commission_number)
live level_round = @won_level?.round else saved.half_done.round(@named_level)
live commission_round = @won_commission?.round else saved.half_done.round(@named_commission)
pub live sketch = saved.sketchbook.sketch(@studio_rim)
pub live is_by_hand = saved.settings.pace == :by_hand

// The rest describe the circle that's showing. Only the studio's isn't a round.
pub live round: Round? = match @screen {
  :levels | :gallery => @level_round
  :endless => @commission_round
  :shared => @won_shared?.round else saved.shelf.round(showing_puzzle().layout)
  :studio | :maker => none
}

pub live scheme = match @screen {
  :levels | :gallery => scheme_for(@level_index)
  :endless => scheme_for(@commission_number)
  :shared => shared_scheme(showing_puzzle().layout)
  :studio | :maker => scheme_for(@sketch.palette)
}

pub live pegs = @round?.pegs else @sketch.pegs
pub live stage = @round?.stage() else (if @sketch.is_glazed { :won } else { :planting })
pub live given = @round?.request.given else 0
pub live rings = @round?.rings else []

pub live open_rings: List<Int> = if @stage == :won {
  []
} else {
  @rings.filter(notch => not @pegs.has(notch))
}

pub live has_hint = @round?.has_hint() else false
pub live can_lift = @round?.can_lift() else (@pegs.size() > 0)
pub live pieces = count_pieces(@pegs)
pub live lost = lost_pieces(@pegs)
pub live meetings = find_meetings(@pegs)
pub live panes = cut_panes(@pegs)
pub live near_miss = if @stage == :won { none } else { smallest_sliver(@panes) }

// A peg can go wherever the marker is, and each round is for the request that its heading names.
tested claim @marker.rim == @pegs.rim
tested claim @level_round.request.answer.notches == @level.given + @level.missing
tested claim @commission_round.request == @commission.request
tested claim (@screen == :shared) == (@shared_puzzle is not none)
tested claim if @shared_puzzle is some(puzzle) { @round?.request == puzzle.layout.request() }

fn showing_puzzle() -> SharedPuzzle { @shared_puzzle else panic("no shared puzzle is showing") }

live code_in_address = link.code_in(router.url)

// A link that's pasted over the game's own address doesn't load the page again, and nor does Back.
task follow_address {
  restart on @code_in_address

  puzzle = if @code_in_address is some(code) { link.puzzle_in(code) } else { none }
  is_refused = @code_in_address is not none and puzzle is none
  if puzzle != @shared_puzzle {
    if puzzle is some(linked) { open_shared(linked) } else { show(:levels) }
  }

  if is_refused { refuse_link() }
}

// The message waits for a newcomer to read the help, and goes when they move on.
action refuse_link() {
  restart if running

  router.replace("/")
  _ = await toasts.show_with_button("That link isn't a puzzle.", "OK", kind: :warning, duration: 0s)
}

task race {
  run while @stage == :planting and @screen.is_bench and not @is_help_open
  restart on saved.settings.pace

  step_time = saved.settings.pace.step_time else return
  loop {
    await sleep(step_time)
    @marker.advance()
  }
}

pub fn plant() {
  if @stage != :planting or guards.is_resting { return }
  notch = @marker.notch
  @refusal = if @pegs.has(notch) { :notch_taken } else { none }
  if @refusal is not none { return chimes.refused() }
  lost_before = @lost
  if @screen == :studio {
    saved.change_sketch(@studio_rim, sketch => sketch.plant(notch))
  } else {
    play(:plant(notch))
  }

  if @stage != :planting { guards.rest_after_result() }
  if @stage == :won { save_win() }
  chimes.planted(@pegs.size(), @lost > lost_before)
  if @stage == :won { chimes.finished() }
}

fn play(move: Move) {
  // Otherwise the move would go unseen into the round after the one that's showing.
  if @stage == :won { return }
  match @screen {
    :levels => @won_level = saved.play(@named_level, move).as_won()
    :endless => @won_commission = saved.play(@named_commission, move).as_won()
    :shared => @won_shared = saved.play_shared(showing_puzzle(), move).as_won()
    :studio | :maker | :gallery => return
  }
}

fn save_win() {
  played = @round else return
  won = played.as_won() else panic("only a round that's won is recorded")
  match @screen {
    :levels => saved.record_win(@level, won)
    :endless => saved.record_commission(@commission_number, won)
    // The shelf records a win with the move that makes it.
    :shared | :studio | :maker | :gallery => return
  }
}

// One button is enough to play the whole game.
pub fn press() {
  if guards.is_resting { return }
  match @stage {
    :planting => return plant()
    :missed => lift()
    :won if @screen == :endless => open_next_commission()
    :won if @screen == :studio => offer_new_sketch()
    :won if @screen == :shared => show(:gallery)
    :won => open_next_level()
  }

  guards.rest_after_press()
}

pub fn lift() {
  if @screen == :studio {
    saved.change_sketch(@studio_rim, sketch => sketch.lift())
  } else {
    play(:lift)
  }

  @refusal = none
  guards.end_rest()
}

pub fn start_over() {
  play(:start_over)
  @refusal = none
  guards.end_rest()
}

pub fn take_hint() {
  play(:hint)
  @refusal = none
}

pub fn toggle_glaze() {
  saved.change_sketch(@studio_rim, sketch => sketch.toggle_glaze())
  @refusal = none
  if @sketch.is_glazed { chimes.finished() }
}

// Turns a running marker round, or moves a still one by a notch.
pub fn steer(direction: Direction) {
  @marker.direction = direction
  if @is_by_hand { @marker.advance() }
}

pub fn point_at(notch: Int) {
  if @is_by_hand { @marker.move_to(notch) }
}

pub fn open_help() { @is_help_open = true }

pub fn close_help() {
  @is_help_open = false
  saved.mark_help_read()
  guards.rest_after_press()
}

pub fn show(screen: Screen) {
  @screen = screen
  refuse_link.stop()
  if screen != :shared and @shared_puzzle is not none {
    @shared_puzzle = none
    router.replace("/")
  }

  if screen == :endless { catch_up() }
  @refusal = none
  guards.end_rest()
  if @marker.rim != @pegs.rim { @marker = Marker(@pegs.rim) }
}

// Another tab may have finished this commission, and be half way through a later one.
fn catch_up() {
  if not @commission_round.is_begun() {
    @commission_number = max(@commission_number, Int(saved.progress.commissions) + 1)
  }
}

pub fn open_level(index: Int) {
  @level_index = index
  @won_level = none
  begin(:levels)
  guards.rest_after_press()
}

// The address is the puzzle's link for as long as it's showing, so a reload stays on it.
pub fn open_shared(puzzle: SharedPuzzle) {
  saved.shelve(puzzle)
  router.replace("/#{link.code_for(puzzle)}")
  @shared_puzzle = puzzle
  begin_shared_round()
}

fn begin_shared_round() {
  @won_shared = none
  begin(:shared)
  guards.rest_after_press()
}

pub fn play_again() {
  if @screen == :shared { begin_shared_round() } else { open_level(@level_index) }
}

fn open_next_level() {
  is_last = @level_index == levels.size - 1
  open_level(if is_last { saved.progress.first_unfinished() } else { @level_index + 1 })
}

fn open_next_commission() {
  @commission_number += 1
  @won_commission = none
  begin(:endless)
}

pub fn return_to_studio() {
  show(:studio)
  guards.rest_after_press()
}

pub fn choose_rim(rim: Rim) {
  if rim == @studio_rim { return }
  @studio_rim = rim
  saved.set_studio_rim(rim)
  begin(:studio)
}

action offer_new_sketch() {
  skip if running

  // Another tab may change the circle while the question is open.
  asked_about = copy @sketch.pegs
  is_sure = await dialog.confirm(
    "Start a new circle?",
    detail: "This window will be erased.",
    accept: "Erase it",
    decline: "Keep it",
    is_destructive: true,
  )

  if is_sure {
    was_erased = saved.change_sketch(asked_about.rim, sketch => sketch.erase(asked_about))
    if was_erased { begin(:studio) } else { @refusal = :circle_changed }
  }

  guards.rest_after_press()
}

pub action offer_to_remove(puzzle: SharedPuzzle) {
  skip if running

  is_sure = await dialog.confirm(
    "Remove “{puzzle.title}”?",
    detail: "Its round, window and stars will be forgotten, and its link will start it afresh.",
    accept: "Remove it",
    decline: "Keep it",
    is_destructive: true,
  )

  if is_sure { saved.unshelve(puzzle.layout) }
}

fn begin(screen: Screen) {
  show(screen)
  @marker = Marker(@pegs.rim)
}
