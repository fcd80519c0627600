import random
import ./by_trial { every_answer }
import ./rim { Rim }
import ./shared { Layout }

// These count notches from 1, as the page does.
fn request_for(rim: Rim, notches: [Int], hidden: [Int]) -> Request {
  given = notches.filter(notch => not hidden.has(notch)).map(notch => notch - 1)
  (Layout.at(rim, given, hidden.map(notch => notch - 1)) else panic("bad pegs")).request()
}

fn odds(rim: Rim, notches: [Int], hidden: [Int]) -> (Int, Int) {
  found = odds_of(request_for(rim, notches, hidden))
  (found.wins, found.arrangements)
}

expect odds(:twelve, [1, 3, 5, 7, 9, 11], [3]) == (1, 7)
expect odds(:twelve, [1, 3, 5, 7, 9, 11], [3, 9]) == (4, 28)
expect odds(:twelve, [1, 3, 5, 7, 9, 11], [3, 9, 5]) == (11, 84)
expect odds(:twelve, [1, 2, 3, 4, 5, 6, 7, 8, 9, 10, 11, 12], [1, 5, 12]) == (1, 1)
expect odds(:thirty, [1, 4, 11, 16, 21, 28], [16]) == (1, 25)
expect odds(:thirty, [1, 2, 3, 4, 7, 16], [16]) == (25, 25)

test "twelve pegs on the largest rim, with three hidden" {
  set_time_limit(2m)
  expect odds(:thirty, [2, 3, 6, 10, 12, 13, 16, 20, 22, 23, 26, 30], [2, 12, 23]) == (51, 1330)
}

test "the wins are the plain model's, and the maker's own window is always one" {
  set_time_limit(2m)
  var rng = random.new(each(0..12))
  rim = Rim.all[rng.below(4)]
  notches = rng.sample(rim.all_notches(), 6 + rng.below(3)).map(notch => notch + 1)
  request = request_for(rim, notches, notches[..1 + rng.below(3)])
  expect odds_of(request).wins == every_answer(request).size and odds_of(request).wins >= 1
}
