// The state of the game, and the moves that change it.
import ./drawing/colors { scheme_for }
import ./drawing/panes { cut_panes }
import ./drawing/slivers { smallest_sliver }
import ./rules/commission { Commission }
import ./rules/levels { levels }
import ./rules/marker { Heading, Marker }
import ./rules/pieces { count_pieces, find_meetings }
import ./rules/progress { Win }
import ./rules/round { Round }
import ./saved

pub table Screen | title: Str {
  levels         | "Play"
  endless        | "Endless"
  gallery        | "Gallery"
}

pub var screen = Screen.levels

// Each screen has its own circle, which waits while the player is on another.
pub var level_index = saved.progress.first_unfinished()
var level_round = Round(levels[@level_index].request())
pub var commission_number = Int(saved.progress.commissions) + 1
var commission_round = Round(Commission(@commission_number).request)

pub var marker = Marker(@level_round.pegs.rim)

// Whether the latest press was at a notch that already had a peg.
pub var was_refused = false

pub live level = levels[@level_index]
pub live commission = Commission(@commission_number)
pub live round = if @screen == :endless { @commission_round } else { @level_round }
pub live pegs = @round.pegs
pub live pieces = count_pieces(@pegs)
pub live meetings = find_meetings(@pegs)
pub live panes = cut_panes(@pegs)
pub live near_miss = if @stage == :won { none } else { smallest_sliver(@panes) }
pub live stage = @round.stage()
pub live is_by_hand = saved.settings.pace == :by_hand
pub live scheme = scheme_for(if @screen == :endless { @commission_number } else { @level_index })

task race {
  run while @stage == :planting and @screen != :gallery
  restart on saved.settings.pace

  step_time = saved.settings.pace.step_time else return
  loop {
    await sleep(step_time)
    @marker.advance()
  }
}

pub fn plant() {
  if @stage != :planting { return }
  notch = @marker.notch
  @was_refused = @pegs.has(notch)
  change_round(round => _ = round.plant(notch))
  if @stage != :planting { settle() }
  if @stage == :won { save_win() }
}

fn change_round(change: fn(edit Round)) {
  if @screen == :endless { change(edit @commission_round) } else { change(edit @level_round) }
}

fn save_win() {
  if @screen == :endless {
    saved.record_commission(@commission_number)
  } else {
    saved.record_win(@level.name, Win { notches: @pegs.notches, stars: @round.stars() })
  }
}

// One button is enough to play the whole game.
pub fn press() {
  match @stage {
    :planting => plant()
    _ if settle.running => return
    :missed => lift()
    :won if @screen == :endless => open_next_commission()
    :won => open_next_level()
  }
}

// A press that comes just after the last peg was meant to plant, and mustn't sweep the result away.
action settle() {
  restart if running

  await sleep(700ms)
}

pub fn lift() {
  change_round(round => round.lift())
  @was_refused = false
}

pub fn take_hint() { change_round(round => round.take_hint()) }

// Turns a running marker round, or moves a still one by a notch.
pub fn steer(heading: Heading) {
  @marker.heading = heading
  if @is_by_hand { @marker.advance() }
}

pub fn point_at(notch: Int) {
  if @is_by_hand { @marker.move_to(notch) }
}

pub fn show(screen: Screen) {
  @screen = screen
  @was_refused = false
  if @marker.rim != @pegs.rim { @marker = Marker(@pegs.rim) }
}

pub fn open_level(index: Int) {
  @level_index = index
  @level_round = Round(levels[index].request())
  begin(:levels)
}

fn open_next_level() {
  is_last = @level_index == levels.size - 1
  open_level(if is_last { saved.progress.first_unfinished() } else { @level_index + 1 })
}

fn open_next_commission() {
  @commission_number += 1
  @commission_round = Round(@commission.request)
  begin(:endless)
}

fn begin(screen: Screen) {
  show(screen)
  @marker = Marker(@pegs.rim)
}
