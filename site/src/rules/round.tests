import ./by_trial { any_has, every_answer, fair_hints }
import ./commission { Commission }
import ./levels { levels }

// Four corners of a regular hexagon are given, and any third diameter makes 30 pieces.
fn hexagon_round() -> Round {
  Round(Request(Pegs.at(:twelve, [0, 2, 6, 8, 4, 10]) else panic("bad pegs"), 4))
}

fn played(notches: [Int]) -> Round {
  var round = hexagon_round()
  for notch in notches { _ = round.plant(notch) }
  round
}

fn stage_after(notches: [Int]) -> Stage { played(notches).stage() }

test stage_after {
  []          => :planting
  [4]         => :planting
  [4, 4]      => :planting
  [4, 0]      => :planting
  [10, 4]     => :won
  [3, 9]      => :won  // This isn't the request's own answer, but it has the same count.
  [4, 11]     => :missed
  [4, 11, 10] => :missed
}

test "a lift resumes a missed round, and costs a star" {
  var round = played([4, 11])
  round.lift()
  expect round.plant(10) and round.stage() == :won and round.stars() == 2
}

test "neither the given pegs nor a finished window can be lifted" {
  var round = played(each([4, 10], [0, 0]))
  before = copy round
  round.lift()
  expect round == before and round.stars() == 3
}

test "a hint skips the notches that have pegs or hints, and leaves one star" {
  var round = played([4])
  round.take_hint()
  round.take_hint()
  expect round.rings == [10] and round.next_hint() is none and round.stars() == 1
}

test "a lift after a hint keeps the hint, and doesn't win back a star" {
  var round = played([11])
  round.take_hint()
  round.lift()
  expect round.rings == [5]
  expect round.plant(5) and round.plant(11) and round.stage() == :won and round.stars() == 1
}

test "following the hints wins any round that isn't over" (moves: List<Move>) {
  var round = hexagon_round()
  for move in moves {
    round = round.after(if move is :plant(notch) { :plant(notch.floor_mod(12)) } else { move })
  }

  while round.can_lift() { round.lift() }
  while round.next_hint() is not none { round.take_hint() }
  for notch in copy round.rings { _ = round.plant(notch) }
  expect round.stage() == :won
}

test "in the first hundred commissions, a hint keeps every first peg that can win" {
  set_time_limit(2m)
  var in_other_answers = 0
  for number in 1..=100 {
    request = Commission(number).request
    if request.missing().size == 1 { continue }
    answers = every_answer(request)
    for notch in request.answer.rim.all_notches().filter(notch => any_has(answers, [notch])) {
      round = Round(request).after(:plant(notch)).after(:hint)
      expect round.rings.size == 1 and any_has(answers, [notch] + round.rings)
      if not request.answer.has(notch) { in_other_answers += 1 }
    }
  }

  expect in_other_answers == 756
}

test "on the two largest levels, a hint comes even when every peg is wrong" {
  (index, ring) = each((27, 6), (30, 2))
  var round = Round(levels[index].request())
  for notch in [1, 5, 7, 11, 13, 17, 19, 23] { _ = round.plant(notch) }
  expect round.stage() == :missed and round.next_hint() == ring
}

// The Great Rose has too many arrangements for the model.
type LevelIndex = Int where 0 <= it < 30
type Source = level(LevelIndex) | commission(u16)

// Plants are mostly at the notches of an answer, or few rounds would be on course for one.
fn aimed(move: Move, round: Round, answers: [List<Int>]) -> Move {
  :plant(pick) = move else return move
  notches = answers.flat_map(answer => answer)
  :plant(
    if pick % 3 == 0 {
      round.pegs.rim.wrap(pick / 3)
    } else {
      notches[pick.floor_mod(notches.size)]
    }
  )
}

fn obeyed(take round: Round) -> Round {
  while round.stage() != :won {
    ring = round.rings.first_where(notch => not round.pegs.has(notch))
    move: Move = match ring {
      none => :hint
      some(notch) => if round.fits_an_answer() { :plant(notch) } else { :lift }
    }

    next = round.after(move)
    expect next != round and (next.stage() != :missed or move == :hint)
    round = next
  }

  round
}

test "after any moves, the hint is fair, the round reads back, and obeying wins without a miss" (
  source: Source,
  moves: List<Move>,
) {
  set_time_limit(2m)
  request = match source {
    :level(index) => levels[index].request()
    :commission(number) => Commission(number).request
  }

  answers = every_answer(request)
  var round = Round(request)
  for move in moves {
    next = round.after(aimed(move, round, answers))
    if next.stage() == :won { continue }
    round = next
    own = round.pegs.notches[request.given..]
    expect fair_hints(request, answers, own, round.rings).has(round.next_hint())
    expect round.has_hint() == (round.next_hint() is not none)
    expect round.fits_an_answer() == any_has(answers, own + round.rings)
    expect Round.resume(request, round.attempt()) == round
  }

  expect obeyed(round).stage() == :won
}

// Once there's a hint, nothing shows whether a peg has been lifted.
fn as_seen(attempt: Attempt) -> Attempt {
  Attempt { ..attempt, has_lifted: attempt.has_lifted or not attempt.rings.is_empty() }
}

fn lists_of(items: [Int], longest: Int) -> List<List<Int>> {
  var lists: List<List<Int>> = [[]]
  if longest == 0 { return lists }
  for rest in lists_of(items, longest - 1) { lists.append(items.map(item => [item] + rest)) }
  lists
}

test "an attempt is resumed just when play can reach it without winning" {
  set_time_limit(2m)
  (notches, request) = ([3, 4, 9, 10, 0, 12].list(), hexagon_round().request)
  moves = request.answer.rim.all_notches().map(notch => Move.plant(notch))
    + [Move.lift, :start_over, :hint]
  var waiting: List<Round> = [hexagon_round()], reached = Set<Attempt>()
  while waiting.pop() is some(round) {
    if round.stage() == :won or reached.has(as_seen(round.attempt())) { continue }
    reached.add(as_seen(round.attempt()))
    waiting.append(moves.map(move => round.after(move)))
  }

  starts: List<List<Int>> = [[0, 2, 6, 8], [2, 0, 6, 8], [0, 2, 6], []]
  (start, has_lifted) = (each(starts), each(true, false))
  for own in lists_of(notches, 3) {
    for rings in lists_of([4, 10, 0, 5], 2) {
      attempt = Attempt { notches: start + own, rings, has_lifted }
      expect (Round.resume(request, attempt) is not none) == reached.has(as_seen(attempt))
    }
  }
}
