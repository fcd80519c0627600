// The state of the game, and the moves that change it.
import router
import widgets/dialog
import widgets/toasts
import ./challenge { Press }
import ./chimes
import ./drawing/colors { scheme_for }
import ./drawing/panes { cut_panes }
import ./drawing/slivers { smallest_sliver }
import ./guards
import ./rounds
import ./rules/levels { levels }
import ./rules/link
import ./rules/marker { Direction, Marker }
import ./rules/pieces { count_pieces, find_meetings, lost_pieces }
import ./rules/rim { Rim }
import ./rules/shared { SharedPuzzle }
import ./saved

// Those that have a title are in the masthead. A bench has the marker, and takes the game's keys.
pub table Screen | title: Str? | is_bench: Bool {
  levels         | "Play"      | true
  endless        | "Endless"   | true
  studio         | "Studio"    | true
  gallery        | "Gallery"   | false
  shared         | none        | true
  maker          | none        | false
}

pub table Refusal | message: Str {
  notch_taken     | "That notch already has a peg."
  circle_changed  | "The circle has changed, so nothing was erased."
}

pub var screen = Screen.levels
pub var is_help_open = not saved.settings.has_read_help

var studio_rim = saved.settings.studio_rim

pub var marker = Marker(levels[rounds.level_index].chapter.rim)

// Why the latest press did nothing.
pub var refusal: Refusal? = none

pub live sketch = saved.sketchbook.sketch(@studio_rim)
pub live is_by_hand = saved.settings.pace == :by_hand

// The rest describe the circle that's showing. Only the studio's isn't a round.
live round = rounds.current?.round
pub live scheme = rounds.current?.challenge.scheme else scheme_for(@sketch.palette)
pub live pegs = @round?.pegs else @sketch.pegs
pub live stage = @round?.stage() else (if @sketch.is_glazed { :won } else { :planting })
pub live given = @round?.request.given else 0
pub live rings = @round?.rings else []

pub live open_rings: List<Int> = if @stage == :won {
  []
} else {
  @rings.filter(notch => not @pegs.has(notch))
}

pub live has_hint = @round?.has_hint() else false
pub live can_lift = @round?.can_lift() else (@pegs.size() > 0)
pub live pieces = count_pieces(@pegs)
pub live lost = lost_pieces(@pegs)
pub live meetings = find_meetings(@pegs)
pub live panes = cut_panes(@pegs)
pub live near_miss = if @stage == :won { none } else { smallest_sliver(@panes) }

// A peg can go wherever the marker is.
tested claim @marker.rim == @pegs.rim

live code_in_address = link.code_in(router.url)

// A link that's pasted over the game's own address doesn't load the page again, and nor does Back.
task follow_address {
  restart on @code_in_address

  puzzle = if @code_in_address is some(code) { link.puzzle_in(code) } else { none }
  is_refused = @code_in_address is not none and puzzle is none
  if puzzle != rounds.shared_puzzle {
    if puzzle is some(linked) { rounds.open_shared(linked) } else { show(:levels) }
  }

  if is_refused { refuse_link() }
}

// The message waits for a newcomer to read the help, and goes when they move on.
action refuse_link() {
  restart if running

  router.replace("/")
  _ = await toasts.show_with_button("That link isn't a puzzle.", "OK", kind: :warning, duration: 0s)
}

task race {
  run while @stage == :planting and @screen.is_bench and not @is_help_open
  restart on saved.settings.pace

  step_time = saved.settings.pace.step_time else return
  loop {
    await sleep(step_time)
    @marker.advance()
  }
}

pub fn plant() {
  if @stage != :planting or guards.is_resting { return }
  notch = @marker.notch
  @refusal = if @pegs.has(notch) { :notch_taken } else { none }
  if @refusal is not none { return chimes.refused() }
  lost_before = @lost
  if @screen == :studio {
    saved.change_sketch(@studio_rim, sketch => sketch.plant(notch))
  } else {
    rounds.play(:plant(notch))
  }

  if @stage != :planting { guards.rest_after_result() }
  chimes.planted(@pegs.size(), @lost > lost_before)
  if @stage == :won { chimes.finished() }
}

pub live next_press: Press = match @stage {
  :planting => :plant
  :missed => :lift
  :won => rounds.current?.challenge.after_win else :new_sketch
}

// One button is enough to play the whole game.
pub fn press() {
  if guards.is_resting { return }
  match @next_press {
    :plant => return plant()
    :lift => lift()
    :next_level => rounds.open_next_level()
    :next_commission => rounds.open_next_commission()
    :to_gallery => show(:gallery)
    :new_sketch => offer_new_sketch()
  }

  guards.rest_after_press()
}

pub fn lift() {
  if @screen == :studio {
    saved.change_sketch(@studio_rim, sketch => sketch.lift())
  } else {
    rounds.play(:lift)
  }

  @refusal = none
  guards.end_rest()
}

pub fn start_over() {
  rounds.play(:start_over)
  @refusal = none
  guards.end_rest()
}

pub fn take_hint() {
  rounds.play(:hint)
  @refusal = none
}

pub fn toggle_glaze() {
  saved.change_sketch(@studio_rim, sketch => sketch.toggle_glaze())
  @refusal = none
  if @sketch.is_glazed { chimes.finished() }
}

// Turns a running marker round, or moves a still one by a notch.
pub fn steer(direction: Direction) {
  @marker.direction = direction
  if @is_by_hand { @marker.advance() }
}

pub fn point_at(notch: Int) {
  if @is_by_hand { @marker.move_to(notch) }
}

pub fn open_help() { @is_help_open = true }

pub fn close_help() {
  @is_help_open = false
  saved.mark_help_read()
  guards.rest_after_press()
}

pub fn show(screen: Screen) {
  @screen = screen
  refuse_link.stop()
  if screen != :shared { rounds.leave_shared() }
  if screen == :endless { rounds.catch_up_with_commissions() }
  @refusal = none
  guards.end_rest()
  if @marker.rim != @pegs.rim { @marker = Marker(@pegs.rim) }
}

// The address is the puzzle's link for as long as it's showing, so a reload stays on it.
pub fn show_link(puzzle: SharedPuzzle) { router.replace("/#{link.code_for(puzzle)}") }

pub fn clear_link() { router.replace("/") }

pub fn return_to_studio() {
  show(:studio)
  guards.rest_after_press()
}

pub fn choose_rim(rim: Rim) {
  if rim == @studio_rim { return }
  @studio_rim = rim
  saved.set_studio_rim(rim)
  begin(:studio)
}

action offer_new_sketch() {
  skip if running

  // Another tab may change the circle while the question is open.
  asked_about = copy @sketch.pegs
  is_sure = await dialog.confirm(
    "Start a new circle?",
    detail: "This window will be erased.",
    accept: "Erase it",
    decline: "Keep it",
    is_destructive: true,
  )

  if is_sure {
    was_erased = saved.change_sketch(asked_about.rim, sketch => sketch.erase(asked_about))
    if was_erased { begin(:studio) } else { @refusal = :circle_changed }
  }

  guards.rest_after_press()
}

pub action offer_to_remove(puzzle: SharedPuzzle) {
  skip if running

  is_sure = await dialog.confirm(
    "Remove “{puzzle.title}”?",
    detail: "Its round, window and stars will be forgotten, and its link will start it afresh.",
    accept: "Remove it",
    decline: "Keep it",
    is_destructive: true,
  )

  if is_sure { saved.unshelve(puzzle.layout) }
}

pub fn begin(screen: Screen) {
  show(screen)
  @marker = Marker(@pegs.rim)
}
