// The circle that's showing, its marker, and the player's moves on it.
import ./chimes
import ./drawing/colors { scheme_for }
import ./drawing/panes { cut_panes }
import ./drawing/slivers { smallest_sliver }
import ./guards
import ./rounds
import ./rules/levels { levels }
import ./rules/marker { Direction, Marker }
import ./rules/pieces { count_pieces, find_meetings, lost_pieces }
import ./saved
import ./screens
import ./sketching

pub table Refusal | message: Str {
  notch_taken     | "That notch already has a peg."
  circle_changed  | "The circle has changed, so nothing was erased."
}

pub var marker = Marker(levels[saved.level_to_open].chapter.rim)

// Why the latest press did nothing.
pub var refusal: Refusal? = none

pub live is_by_hand = saved.settings.pace == :by_hand

// Only the studio's circle isn't a round.
live round = rounds.current?.round
pub live scheme = rounds.current?.challenge.scheme else scheme_for(sketching.sketch.palette)
pub live pegs = @round?.pegs else sketching.sketch.pegs
pub live stage = @round?.stage() else (if sketching.sketch.is_glazed { :won } else { :planting })
pub live given = @round?.request.given else 0
pub live rings = @round?.rings else []

pub live open_rings: List<Int> = if @stage == :won {
  []
} else {
  @rings.filter(notch => not @pegs.has(notch))
}

pub live has_hint = @round?.has_hint() else false
pub live can_lift = @round?.can_lift() else (@pegs.size() > 0)
pub live pieces = count_pieces(@pegs)
pub live lost = lost_pieces(@pegs)
pub live meetings = find_meetings(@pegs)
pub live panes = cut_panes(@pegs)
pub live near_miss = if @stage == :won { none } else { smallest_sliver(@panes) }

// A peg can go wherever the marker is.
tested claim @marker.rim == @pegs.rim

task race {
  run while @stage == :planting and screens.current.is_bench and not screens.is_help_open
  restart on saved.settings.pace

  step_time = saved.settings.pace.step_time else return
  loop {
    await sleep(step_time)
    @marker.advance()
  }
}

pub fn plant() {
  if @stage != :planting or guards.is_resting { return }
  notch = @marker.notch
  @refusal = if @pegs.has(notch) { :notch_taken } else { none }
  if @refusal is not none { return chimes.refused() }
  lost_before = @lost
  if @round is none { sketching.plant(notch) } else { rounds.play(:plant(notch)) }
  if @stage != :planting { guards.rest_after_result() }
  chimes.planted(@pegs.size(), @lost > lost_before)
  if @stage == :won { chimes.finished() }
}

pub fn lift() {
  if @round is none { sketching.lift() } else { rounds.play(:lift) }
  @refusal = none
  guards.end_rest()
}

pub fn start_over() {
  rounds.play(:start_over)
  @refusal = none
  guards.end_rest()
}

pub fn take_hint() {
  rounds.play(:hint)
  @refusal = none
}

pub fn set_refusal(refusal: Refusal?) { @refusal = refusal }

// Another circle has come up, which the last one's refusal and marker may not fit.
pub fn take_up_circle() {
  @refusal = none
  if @marker.rim != @pegs.rim { reset_marker() }
}

pub fn reset_marker() { @marker = Marker(@pegs.rim) }

// Turns a running marker round, or moves a still one by a notch.
pub fn steer(direction: Direction) {
  @marker.direction = direction
  if @is_by_hand { @marker.advance() }
}

pub fn point_at(notch: Int) {
  if @is_by_hand { @marker.move_to(notch) }
}
