// One attempt at a request.
import json { Json }
import ./answers { answer_with, is_answer }
import ./pegs { Pegs }
import ./pieces { count_pieces }
import ./request { Request }

// An attempt has missed when all its pegs are in and the count is wrong. Lifting one resumes it.
pub type Stage = planting | missed | won

pub type Stars = Int where 1 <= it <= 3

pub type Round {
  pub readonly request: Request,
  pub readonly pegs: Pegs,
  pub readonly hints: List<Int> = [],
  pub readonly has_lifted: Bool = false,
}
  claim @pegs.rim == @request.answer.rim
  // The given pegs never move, and a player gets as many pegs as the answer has.
  claim @request.given <= @pegs.size() <= @request.answer.size()
  claim every i in 0..@request.given { @pegs.notches[i] == @request.answer.notches[i] }
  // A hint never points away from the answer.
  claim every notch in @hints { @request.answer.has(notch) }
  // Nor does it ring a given peg, or a notch that has a ring already.
  claim every i, notch in @hints { @request.missing().has(notch) and not @hints[..i].has(notch) }
  // No move changes the request, takes back a hint or wins back a star.
  claim every method {
    @request == old @request and (old @hints).is_prefix_of(@hints)
  }
  claim every method { @stars() <= old @stars() }
  // No move spoils a finished window, or costs it a star.
  claim every method {
    if old @stage() == :won { identical(self, old self) }
  }

pub fn Round.new(request: Request) -> Round {
  claim result.request == request and result.stage() == :planting
  claim result.pegs.size() == request.given and result.stars() == 3

  Round { request, pegs: request.answer.first(request.given) }
}

pub fn Round.pegs_left(self) -> Int {
  claim @pegs.notches.size + result == @request.answer.notches.size

  @request.answer.size() - @pegs.size()
}

pub fn Round.stage(self) -> Stage {
  claim (result == :won) == (@pegs_left() == 0 and count_pieces(@pegs) == @request.pieces)
  claim (result == :planting) == (@pegs.size() < @request.answer.size())

  if @pegs_left() > 0 { return :planting }
  if count_pieces(@pegs) == @request.pieces { :won } else { :missed }
}

// Returns false if the notch is taken, or there's no peg left.
pub fn Round.plant(edit self, notch: Int) -> Bool {
  claim result == old (@pegs_left() > 0 and @pegs.rim.has(notch) and not @pegs.has(notch))
  claim @pegs.notches == if result { old @pegs.notches + [notch] } else { old @pegs.notches }
  claim identical(self, Round { ..old self, pegs: @pegs })

  @pegs_left() > 0 and @pegs.plant(notch)
}

pub fn Round.can_lift(self) -> Bool {
  // A player is never stuck: any peg of their own comes out, until they've won.
  claim result == (@pegs.size() != @request.given and @stage() is :planting | :missed)

  @pegs.size() > @request.given and @stage() != :won
}

// Takes out the player's newest peg.
pub fn Round.lift(edit self) {
  claim identical(self, Round { ..old self, pegs: @pegs, has_lifted: @has_lifted })
  claim if old @can_lift() {
    @pegs.notches == old @pegs.notches[..@pegs.size() - 1]
      and @stars() == min(old @stars(), 2)
      and @has_lifted
  } else {
    identical(self, old self)
  }

  if not @can_lift() { return }
  @pegs = @pegs.first(@pegs.size() - 1)
  @has_lifted = true
}

// Takes out all the player's pegs, for what one lift costs.
pub fn Round.start_over(edit self) {
  claim identical(self, Round { ..old self, pegs: @pegs, has_lifted: @has_lifted })
  claim if old @can_lift() {
    @pegs.notches == @request.answer.notches[..@request.given] and @stars() == min(old @stars(), 2)
  } else {
    identical(self, old self)
  }

  if not @can_lift() { return }
  @pegs = @pegs.first(@request.given)
  @has_lifted = true
}

spec fn is_news(round: Round, notch: Int) -> Bool {
  round.request.answer.has(notch) and not round.pegs.has(notch) and not round.hints.has(notch)
}

// The first notch of the answer that has neither a peg nor a hint.
pub fn Round.next_hint(self) -> Int? {
  // A hint always tells the player something new, and is there whenever it could.
  claim if result is some(notch) { is_news(self, notch) }
  claim (result is none)
    == (@stage() == :won or every notch in @request.answer.notches { not is_news(self, notch) })

  if @stage() == :won { return none }
  @request.missing().first_where(notch => not @pegs.has(notch) and not @hints.has(notch))
}

pub fn Round.take_hint(edit self) {
  claim identical(self, Round { ..old self, hints: @hints })
  claim match old @next_hint() {
    some(notch) => @hints == old @hints + [notch] and @stars() == 1
    none => @hints == old @hints
  }

  if @next_hint() is some(notch) { @hints.push(notch) }
}

// Whether an answer has all the pegs and all the rings, so that no peg has to be lifted.
pub fn Round.fits_an_answer(self) -> Bool {
  claim result == any answer: Pegs {
    is_answer(@request, answer) and answer.has_all(@pegs.notches) and answer.has_all(@hints)
  }

  answer_with(@request, @pegs.notches + @hints) is not none
}

// What the round earns if it's won.
pub fn Round.stars(self) -> Stars {
  claim (result == 1) == (@hints.size > 0)
  claim (result == 3) == (@hints.size == 0 and not @has_lifted)

  if not @hints.is_empty() { 1 } else if @has_lifted { 2 } else { 3 }
}

pub type Move = plant(Int) | lift | start_over | hint

pub fn Round.after(self, move: Move) -> Round {
  var round = copy self
  match move {
    :plant(notch) => _ = round.plant(notch)
    :lift => round.lift()
    :start_over => round.start_over()
    :hint => round.take_hint()
  }

  round
}

// What's saved of a round. Its request isn't, since that's always built by the page.
pub data Attempt { notches: List<Int>, hints: List<Int>, has_lifted: Bool }
pub Attempt is Json

pub fn Round.attempt(self) -> Attempt {
  Attempt { notches: @pegs.notches, hints: @hints, has_lifted: @has_lifted }
}

// This is none if play couldn't have left the attempt half done.
pub fn Round.resume(request: Request, attempt: Attempt) -> Round? {
  claim if result is some(round) {
    round.request == request and round.attempt() == attempt and round.stage() != :won
  }

  (answer, hints) = (request.answer, attempt.hints)
  pegs = try Pegs.at(answer.rim, attempt.notches)
  if pegs.size() > answer.size() or pegs.first(request.given) != answer.first(request.given) {
    return none
  }

  has_repeat = Pegs.at(answer.rim, hints) is none
  if has_repeat or not hints.all(notch => request.missing().has(notch)) { return none }
  round = Round { request, pegs, hints, has_lifted: attempt.has_lifted }
  if round.stage() == :won { none } else { round }
}

// Checking never throws away a round that was really played.
pub proof fn a_half_done_round_reads_back(round: Round) {
  require round.stage() != :won
  claim if Round.resume(round.request, round.attempt()) returns read { read == round }
}

// Progress records nothing else, so no slip can put a miss in a finished window's place.
pub type Won { pub readonly round: Round }
  claim @round.stage() == :won

pub fn Round.as_won(self) -> Won? {
  claim (result is not none) == (@stage() == :won)
  claim if result is some(won) { won.round == self }

  if @stage() == :won { Won { round: self } } else { none }
}

// No request is impossible. Pegs in the answer's notches win, in whatever order they were planted.
pub proof fn the_answer_wins(round: Round) {
  require is_permutation(round.pegs.notches, round.request.answer.notches)
  claim if round.stage() returns stage { stage == :won }

  prove round.pegs.clockwise() == round.request.answer.clockwise()
}

// So a player who keeps to an answer, as the hints do, can't miss.
pub proof fn following_never_misses(round: Round) {
  require round.fits_an_answer()
  claim if round.stage() returns stage { stage != :missed }

  (pegs, answer) = (round.pegs.notches, round.request.answer.notches)
  if pegs.size == answer.size {
    pigeonhole(pegs, notch => notch, answer)
    prove every notch: Int { pegs.has(notch) == answer.has(notch) }
    the_answer_wins(round)
  }
}
