// The state of the game, and the moves that change it.
import ./drawing/colors { scheme_for }
import ./drawing/panes { cut_panes }
import ./drawing/slivers { smallest_sliver }
import ./rules/levels { levels }
import ./rules/marker { Heading, Marker }
import ./rules/pieces { count_pieces, find_meetings }
import ./rules/progress { Win }
import ./rules/round { Round }
import ./saved

pub table Screen | title: Str {
  levels         | "Play"
  gallery        | "Gallery"
}

pub var screen = Screen.levels
pub var level_index = saved.progress.first_unfinished()
pub var round = Round(levels[@level_index].request())
pub var marker = Marker(@round.pegs.rim)

// Whether the latest press was at a notch that already had a peg.
pub var was_refused = false

pub live level = levels[@level_index]
pub live pegs = @round.pegs
pub live pieces = count_pieces(@pegs)
pub live meetings = find_meetings(@pegs)
pub live panes = cut_panes(@pegs)
pub live near_miss = if @stage == :won { none } else { smallest_sliver(@panes) }
pub live stage = @round.stage()
pub live is_by_hand = saved.settings.pace == :by_hand
pub live scheme = scheme_for(@level_index)

task race {
  run while @stage == :planting and @screen != :gallery
  restart on saved.settings.pace, @level_index

  step_time = saved.settings.pace.step_time else return
  loop {
    await sleep(step_time)
    @marker.advance()
  }
}

pub fn plant() {
  if @stage != :planting { return }
  @was_refused = not @round.plant(@marker.notch)
  if @stage != :planting { settle() }
  if @stage == :won {
    saved.record_win(@level.name, Win { notches: @pegs.notches, stars: @round.stars() })
  }
}

// One button is enough to play the whole game.
pub fn press() {
  match @stage {
    :planting => plant()
    _ if settle.running => return
    :missed => lift()
    :won => open_next_level()
  }
}

// A press that comes just after the last peg was meant to plant, and mustn't sweep the result away.
action settle() {
  restart if running

  await sleep(700ms)
}

pub fn lift() {
  @round.lift()
  @was_refused = false
}

pub fn take_hint() { @round.take_hint() }

// Turns a running marker round, or moves a still one by a notch.
pub fn steer(heading: Heading) {
  @marker.heading = heading
  if @is_by_hand { @marker.advance() }
}

pub fn point_at(notch: Int) {
  if @is_by_hand { @marker.move_to(notch) }
}

pub fn show(screen: Screen) { @screen = screen }

pub fn open_level(index: Int) {
  @screen = :levels
  @level_index = index
  @round = Round(levels[index].request())
  @marker = Marker(@pegs.rim)
  @was_refused = false
}

fn open_next_level() {
  is_last = @level_index == levels.size - 1
  open_level(if is_last { saved.progress.first_unfinished() } else { @level_index + 1 })
}
