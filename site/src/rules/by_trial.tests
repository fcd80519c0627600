// A slow, plain model of a request's answers, for the tests of hints.
import ./pegs { Pegs }
import ./pieces { count_pieces }
import ./request { Request }

// The player's own notches in each arrangement that wins.
pub fn every_answer(request: Request) -> List<List<Int>> {
  (rim, given) = (request.answer.rim, request.answer.notches[..request.given])
  free = rim.all_notches().filter(notch => not given.has(notch))
  choices(free, request.missing().size).filter(own => {
    count_pieces(Pegs.at(rim, given + own) else panic("bad pegs")) == request.pieces
  })
}

pub fn any_has(answers: [List<Int>], notches: [Int]) -> Bool {
  answers.any(answer => notches.all(notch => answer.has(notch)))
}

fn choices(items: [Int], count: Int) -> List<List<Int>> {
  if count == 0 { return [[]] }
  var found = List<List<Int>>()
  for i, item in items {
    found.append(choices(items[i + 1..], count - 1).map(rest => [item] + rest))
  }

  found
}
