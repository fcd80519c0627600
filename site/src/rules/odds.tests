import random
import ./by_trial { answers_for, clockwise_hint, every_answer }
import ./rim { Rim }
import ./round { Move, Round }

// These count notches from 1, as the page does.
fn survey_of(rim: Rim, notches: [Int], hidden: [Int]) -> Survey {
  given = notches.filter(notch => not hidden.has(notch)).map(notch => notch - 1)
  Survey(Layout.at(rim, given, hidden.map(notch => notch - 1)) else panic("bad pegs"))
}

fn random_survey(seed: Int) -> Survey {
  var rng = random.new(seed)
  rim = Rim.all[rng.below(4)]
  notches = rng.sample(rim.all_notches(), 6 + rng.below(3)).map(notch => notch + 1)
  survey_of(rim, notches, notches[..1 + rng.below(3)])
}

fn freehand() -> Survey {
  survey_of(:twenty_four, [1, 2, 5, 9, 13, 14, 18, 22], [2, 18])
}

fn odds(rim: Rim, notches: [Int], hidden: [Int]) -> (Int, Int) {
  survey = survey_of(rim, notches, hidden)
  found = survey.odds(survey.layout.request().pieces)
  (found.wins, found.arrangements)
}

expect odds(:twelve, [1, 3, 5, 7, 9, 11], [3]) == (1, 7)
expect odds(:twelve, [1, 3, 5, 7, 9, 11], [3, 9]) == (4, 28)
expect odds(:twelve, [1, 3, 5, 7, 9, 11], [3, 9, 5]) == (11, 84)
expect odds(:twelve, [1, 2, 3, 4, 5, 6, 7, 8, 9, 10, 11, 12], [1, 5, 12]) == (1, 1)
expect odds(:thirty, [1, 4, 11, 16, 21, 28], [16]) == (1, 25)
expect odds(:thirty, [1, 2, 3, 4, 7, 16], [16]) == (25, 25)

test "twelve pegs on the largest rim, with three hidden" {
  set_time_limit(2m)
  expect odds(:thirty, [2, 3, 6, 10, 12, 13, 16, 20, 22, 23, 26, 30], [2, 12, 23]) == (51, 1330)
}

test "the wins are the plain model's, and the maker's own window is always one" {
  set_time_limit(2m)
  survey = random_survey(each(0..12))
  request = survey.layout.request()
  wins = survey.odds(request.pieces).wins
  expect wins == every_answer(request).size and wins >= 1
  other = request.pieces + each(-1, 1)
  expect survey.odds(other).wins == answers_for(request, other).size
}

test "each total has its own odds" {
  survey = freehand()
  for (total, wins) in [(100, 0), (99, 92), (98, 45), (97, 15), (96, 1), (95, 0), (0, 0)] {
    expect survey.odds(total) == Odds { wins, arrangements: 153 }
  }
}

test "the window's total keeps its hidden pegs, and another takes the first answer's" {
  survey = freehand()
  expect survey.layout_for(99) == survey.layout
  expect survey.layout_for(97) == Layout.at(:twenty_four, survey.layout.given, [2, 18])
  expect survey.layout_for(96) == Layout.at(:twenty_four, survey.layout.given, [3, 11])
  expect survey.layout_for(each(100, 95, 0)) is none
}

test "with another total, a tie between hints goes to the first answer clockwise" {
  set_time_limit(2m)
  survey = each(freehand(), survey_of(:twelve, [1, 3, 5, 7, 9, 10, 11], [9, 10, 11]))
  own = survey.layout.request()
  total = own.pieces + each(-2, -1)
  request = (survey.layout_for(total) else panic("no answer")).request()
  answers = answers_for(own, total)
  var rng = random.new(1)
  for _ in 0..15 {
    var round = Round(request)
    for _ in 0..6 {
      plant = Move.plant(rng.below(request.answer.rim.notches))
      moves: List<Move> = [plant, plant, plant, :lift, :hint]
      round = round.after(moves[rng.below(moves.size)])
      if round.stage() == :won { break }
      planted = round.pegs.notches[request.given..]
      expect round.next_hint() == clockwise_hint(answers, planted, round.rings)
    }
  }
}
