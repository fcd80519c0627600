// One try at a request. A hint is a move, and a ring is the mark that it leaves on a notch.
import json { Json }
import ./answers { among, answer_with, is_answer }
import ./pegs { Pegs }
import ./pieces { count_pieces, pieces_of }
import ./request { Request }

// A round has missed when all its pegs are in and the count is wrong. Lifting one resumes it.
pub type Stage = planting | missed | won

pub type Stars = Int where 1 <= it <= 3

pub type Round {
  pub readonly request: Request,
  pub readonly pegs: Pegs,
  pub readonly rings: List<Int> = [],
  pub readonly has_lifted: Bool = false,
}
  claim @pegs.rim == @request.answer.rim
  // The given pegs never move, and a player gets as many pegs as the answer has.
  claim @request.given <= @pegs.size() <= @request.answer.size()
  claim every i in 0..@request.given { @pegs.notches[i] == @request.answer.notches[i] }
  // The rings belong to one answer together.
  claim any answer: Pegs { is_answer(@request, answer) and answer.has_all(@rings) }
  // A hint never rings a given peg, or a notch that has a ring already.
  claim every i, notch in @rings {
    not @request.answer.notches[..@request.given].has(notch) and not @rings[..i].has(notch)
  }
  // No move changes the request, takes away a ring or wins back a star.
  claim every method {
    @request == old @request and (old @rings).is_prefix_of(@rings)
  }
  claim every method { @stars() <= old @stars() }
  // No move spoils a finished window, or costs it a star.
  claim every method {
    if old @stage() == :won { identical(self, old self) }
  }

pub fn Round.new(request: Request) -> Round {
  claim result.request == request and result.stage() == :planting
  claim result.pegs.size() == request.given and result.stars() == 3

  Round { request, pegs: request.answer.first(request.given) }
}

pub fn Round.pegs_left(self) -> Int {
  claim @pegs.notches.size + result == @request.answer.notches.size

  @request.answer.size() - @pegs.size()
}

pub fn Round.stage(self) -> Stage {
  claim (result == :won) == (@pegs_left() == 0 and count_pieces(@pegs) == @request.pieces)
  claim (result == :planting) == (@pegs.size() < @request.answer.size())

  if @pegs_left() > 0 { return :planting }
  if count_pieces(@pegs) == @request.pieces { :won } else { :missed }
}

// Returns false if the notch is taken, or there's no peg left.
pub fn Round.plant(edit self, notch: Int) -> Bool {
  claim result == old (@pegs_left() > 0 and @pegs.rim.has(notch) and not @pegs.has(notch))
  claim @pegs.notches == if result { old @pegs.notches + [notch] } else { old @pegs.notches }
  claim identical(self, Round { ..old self, pegs: @pegs })

  @pegs_left() > 0 and @pegs.plant(notch)
}

pub fn Round.can_lift(self) -> Bool {
  // A player is never stuck: any peg of their own comes out, until they've won.
  claim result == (@pegs.size() != @request.given and @stage() is :planting | :missed)

  @pegs.size() > @request.given and @stage() != :won
}

// Takes out the player's newest peg.
pub fn Round.lift(edit self) {
  claim identical(self, Round { ..old self, pegs: @pegs, has_lifted: @has_lifted })
  claim if old @can_lift() {
    @pegs.notches == old @pegs.notches[..@pegs.size() - 1]
      and @stars() == min(old @stars(), 2)
      and @has_lifted
  } else {
    identical(self, old self)
  }

  if not @can_lift() { return }
  @pegs = @pegs.first(@pegs.size() - 1)
  @has_lifted = true
}

// Takes out all the player's pegs, for what one lift costs.
pub fn Round.start_over(edit self) {
  claim identical(self, Round { ..old self, pegs: @pegs, has_lifted: @has_lifted })
  claim if old @can_lift() {
    @pegs.notches == @request.answer.notches[..@request.given] and @stars() == min(old @stars(), 2)
  } else {
    identical(self, old self)
  }

  if not @can_lift() { return }
  @pegs = @pegs.first(@request.given)
  @has_lifted = true
}

spec fn has_the_rings(round: Round, answer: Pegs) -> Bool {
  is_answer(round.request, answer) and answer.has_all(round.rings)
}

// Pegs come out newest first, so one that's wrong takes all the later ones with it.
spec fn lifts_for(round: Round, answer: Pegs) -> Int {
  wrong = round.pegs.notches.find_where(notch => not answer.has(notch)) else return 0
  round.pegs.size() - wrong
}

spec fn is_best(round: Round, answer: Pegs) -> Bool {
  has_the_rings(round, answer) and every other: Pegs {
    if has_the_rings(round, other) { lifts_for(round, answer) <= lifts_for(round, other) }
  }
}

// The answer that the next hint is for. In a tie it's the request's own, which fits the clue.
fn Round.best_answer(self) -> Pegs {
  claim is_best(self, result)
  claim if is_best(self, @request.answer) { result == @request.answer }

  for kept in reverse @request.given..=@pegs.size() {
    invariant every other: Pegs {
      if has_the_rings(self, other) { lifts_for(self, other) >= @pegs.size() - kept }
    }

    if answer_with(@request, @pegs.notches[..kept] + copy @rings) is some(answer) { return answer }
  }

  // With only the given pegs kept, the rings' own answer will do.
  prove false
  panic("no answer has all the rings")
}

spec fn is_news(round: Round, notch: Int) -> Bool {
  not round.pegs.has(notch) and not round.rings.has(notch)
}

// The first notch of the best answer that has neither a peg nor a ring.
pub fn Round.next_hint(self) -> Int? {
  // A hint always tells the player something new, and is there whenever it could.
  claim if result is some(notch) { @best_answer().has(notch) and is_news(self, notch) }
  claim (result is none)
    == (@stage() == :won or every notch in @best_answer().notches { not is_news(self, notch) })

  // The request's own answer is given away in the order that it was built.
  claim if @stage() != :won and is_best(self, @request.answer) {
    result == @request.missing().first_where(notch => is_news(self, notch))
  }

  if @stage() == :won { return none }
  @best_answer().notches.first_where(notch => not @pegs.has(notch) and not @rings.has(notch))
}

// The page asks this after every move. The longest searches are those with no ring to go by, and it
// needs none of them, since until the round is won every answer has a notch with no peg.
pub fn Round.has_hint(self) -> Bool {
  claim if @next_hint() returns hint { result == (hint is not none) }
  claim if @pegs.has_all(@rings) { answer_with never called }

  proof if @pegs.has_all(@best_answer().notches) { among(@best_answer(), @pegs) }
  if @pegs.has_all(@rings) { @stage() != :won } else { @next_hint() is not none }
}

pub fn Round.take_hint(edit self) {
  claim identical(self, Round { ..old self, rings: @rings })
  claim match old @next_hint() {
    some(notch) => @rings == old @rings + [notch] and @stars() == 1
    none => @rings == old @rings
  }

  // A hint never spoils pegs that could have won.
  claim if old @fits_an_answer() { @fits_an_answer() }

  if @next_hint() is some(notch) { @rings.push(notch) }
}

// Whether an answer has all the pegs and all the rings, so that no peg has to be lifted.
pub fn Round.fits_an_answer(self) -> Bool {
  claim result == any answer: Pegs {
    is_answer(@request, answer) and answer.has_all(@pegs.notches) and answer.has_all(@rings)
  }

  answer_with(@request, @pegs.notches + @rings) is not none
}

// What the round earns if it's won.
pub fn Round.stars(self) -> Stars {
  claim (result == 1) == (@rings.size > 0)
  claim (result == 3) == (@rings.size == 0 and not @has_lifted)

  if not @rings.is_empty() { 1 } else if @has_lifted { 2 } else { 3 }
}

// Whether a move has left its mark. A kept round that's begun is what the page calls half done.
pub fn Round.is_begun(self) -> Bool {
  claim result == (@pegs.size() > @request.given or @stars() < 3)

  self != Round(@request)
}

pub type Move = plant(Int) | lift | start_over | hint

pub fn Round.after(self, move: Move) -> Round {
  var round = copy self
  match move {
    :plant(notch) => _ = round.plant(notch)
    :lift => round.lift()
    :start_over => round.start_over()
    :hint => round.take_hint()
  }

  round
}

// What's saved of a round. Its request isn't, since that's always built by the page.
pub data Attempt { notches: List<Int>, rings: List<Int>, has_lifted: Bool }
pub Attempt is Json { rings as "hints" }

pub fn Round.attempt(self) -> Attempt {
  Attempt { notches: @pegs.notches, rings: @rings, has_lifted: @has_lifted }
}

// This is none if the attempt breaks a rule of rounds, or is won.
pub fn Round.resume(request: Request, attempt: Attempt) -> Round? {
  claim if result is some(round) {
    round.request == request and round.attempt() == attempt and round.stage() != :won
  }

  (answer, rings) = (request.answer, attempt.rings)
  pegs = try Pegs.at(answer.rim, attempt.notches)
  if pegs.size() > answer.size() or pegs.first(request.given) != answer.first(request.given) {
    return none
  }

  given = answer.notches[..request.given]
  if Pegs.at(answer.rim, given + rings) is none or answer_with(request, rings) is none {
    return none
  }

  round = Round { request, pegs, rings, has_lifted: attempt.has_lifted }
  if round.stage() == :won { none } else { round }
}

// Checking never throws away a round that was really played.
pub proof fn a_half_done_round_reads_back(round: Round) {
  require round.stage() != :won
  claim if Round.resume(round.request, round.attempt()) returns read { read == round }
}

// Progress records nothing else, so no slip can put a miss in a finished window's place.
pub type Won { pub readonly round: Round }
  claim @round.stage() == :won

pub fn Round.as_won(self) -> Won? {
  claim (result is not none) == (@stage() == :won)
  claim if result is some(won) { won.round == self }

  if @stage() == :won { Won { round: self } } else { none }
}

// No request is impossible. Pegs in the answer's notches win, in whatever order they were planted.
pub proof fn the_answer_wins(round: Round) {
  require is_permutation(round.pegs.notches, round.request.answer.notches)
  claim if round.stage() returns stage { stage == :won }

  prove round.pegs.clockwise() == round.request.answer.clockwise()
}

// So a player who keeps to an answer, as the hints do, can't miss.
pub proof fn following_never_misses(round: Round) {
  require round.fits_an_answer()
  claim if round.stage() returns stage { stage != :missed }

  prove every answer: Pegs {
    if is_answer(round.request, answer)
        and answer.has_all(round.pegs.notches)
        and round.pegs.size() == answer.size() {
      pieces_of(round.pegs) == round.request.pieces
    }
  } by {
    if answer.rim == round.pegs.rim and answer.has_all(round.pegs.notches) {
      among(round.pegs, answer)
    }
  }
}

// Planting on a ring keeps the player on course, and one who's off course has a peg to lift.
pub proof fn rings_can_be_followed(round: Round, ring: Int) {
  require round.stage() != :won, round.rings.has(ring)
  claim if round.fits_an_answer() {
    round.after(:plant(ring)).fits_an_answer()
  } else {
    round.can_lift()
  }
}

// No peg has to be lifted if planting alone can reach a win that uses every ring.
pub proof fn no_needless_lift(round: Round, later: Round) {
  require later.request == round.request, later.stage() == :won
  require later.pegs.has_all(round.pegs.notches), later.pegs.has_all(round.rings)
  require not round.request.has_one_answer or round.request.answer.has_all(later.pegs.notches)
  claim round.fits_an_answer()
}
