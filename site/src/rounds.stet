// The level, the commission and the shared puzzle that this tab is at, with their rounds.
import ./address
import ./challenge { Challenge, commission_challenge, level_challenge, shared_challenge }
import ./guards
import ./rules/commission { Commission }
import ./rules/levels { levels }
import ./rules/round { Move, Round, Won }
import ./rules/shared { SharedPuzzle }
import ./saved
import ./screens { Screen }

pub data InPlay { challenge: Challenge, round: Round }

// These two wait while the player is on another screen.
var level_index = saved.level_to_open
var commission_number = saved.next_commission

// This one is there only while it's showing.
pub var shared_puzzle: SharedPuzzle? = none

// A win ends the round that's saved, so the tab that made it holds it until the player goes on.
var held_wins = Map<Screen, Won>()

live level = level_challenge(@level_index)
live commission = commission_challenge(@commission_number)
live level_in_play = in_play(@level)
live commission_in_play = in_play(@commission)

fn in_play(challenge: Challenge) -> InPlay {
  round = @held_wins.get(challenge.screen)?.round else saved.round_for(challenge.source)
  InPlay { challenge, round }
}

// Nothing else decides which kind of round is showing. The gallery has Play's behind it, unseen,
// since the marker has to be on some circle, and so keeps its place for the return to Play.
pub live current: InPlay? = match screens.current {
  :levels | :gallery => @level_in_play
  :endless => @commission_in_play
  :shared => @shared_puzzle.map(puzzle => in_play(shared_challenge(puzzle)))
  :studio | :maker => none
}

// Each round is for the request that its heading names.
tested claim @level_in_play.round.request.answer.notches
  == levels[@level_index].given + levels[@level_index].missing

tested claim @commission_in_play.round.request == Commission(@commission_number).request
tested claim (screens.current == :shared) == (@shared_puzzle is not none)

tested claim if @shared_puzzle is some(puzzle) {
  @current?.round.request == puzzle.layout.request()
}

pub fn play(move: Move) {
  InPlay { challenge, round } = copy @current else return

  // Otherwise the move would go unseen into the round after the one that's showing.
  if round.stage() == :won { return }
  if saved.play(challenge.source, move) is some(won) { @held_wins[challenge.screen] = won }
}

// Lets go of the screen's finished window, and shows the round that's saved.
fn open_round(screen: Screen) {
  _ = @held_wins.swap_remove(screen)
  screens.go_to_new_circle(screen)
  guards.rest_after_press()
}

pub fn play_again() {
  if @current?.challenge.screen is some(screen) { open_round(screen) }
}

pub fn open_level(index: Int) {
  @level_index = index
  open_round(:levels)
}

pub fn open_next_level() {
  is_last = @level_index == levels.size - 1
  open_level(if is_last { saved.progress.first_unfinished() } else { @level_index + 1 })
}

pub fn open_next_commission() {
  @commission_number += 1
  open_round(:endless)
}

// Another tab may have finished this commission, and be half way through a later one.
pub fn catch_up_with_commissions() {
  if not @commission_in_play.round.is_begun() {
    @commission_number = max(@commission_number, saved.next_commission)
  }
}

pub fn open_shared(puzzle: SharedPuzzle) {
  saved.shelve(puzzle)
  address.set_to(puzzle)
  @shared_puzzle = puzzle
  open_round(:shared)
}

pub fn leave_shared() {
  if @shared_puzzle is none { return }
  @shared_puzzle = none
  address.clear()
}
