// A slow, plain model of a request's answers, for the tests of hints.
import ./pegs { Pegs }
import ./pieces { count_pieces }
import ./request { Request }

// The player's own notches in each arrangement that wins.
pub fn every_answer(request: Request) -> List<List<Int>> { answers_for(request, request.pieces) }

// The same, were the request for this total. They run clockwise from the top.
pub fn answers_for(request: Request, total: Int) -> List<List<Int>> {
  (rim, given) = (request.answer.rim, request.answer.notches[..request.given])
  free = rim.all_notches().filter(notch => not given.has(notch))
  choices(free, request.missing().size).filter(own => {
    count_pieces(Pegs.at(rim, given + own) else panic("bad pegs")) == total
  })
}

pub fn any_has(answers: [List<Int>], notches: [Int]) -> Bool {
  answers.any(answer => notches.all(notch => answer.has(notch)))
}

// Each notch that a hint may ring, with none if there may be no hint. `pegs` are the player's own.
pub fn fair_hints(request: Request, answers: [List<Int>], pegs: [Int], rings: [Int]) -> List<Int?> {
  with_rings = answers.filter(answer => rings.all(ring => answer.has(ring)))
  fewest = with_rings.map(answer => lifts(pegs, answer)).min()
  best = with_rings.filter(answer => lifts(pegs, answer) == fewest)
  known = pegs + rings
  if best.has(request.missing().sorted()) {
    return [request.missing().first_where(notch => not known.has(notch))]
  }

  var fair = List<Int?>()
  for answer in best {
    news = answer.filter(notch => not known.has(notch))
    if news.is_empty() { fair.push(none) }
    for notch in news { fair.push(notch) }
  }

  fair
}

// The hint for a total that isn't its maker's, where a tie goes to the first answer clockwise.
pub fn clockwise_hint(answers: [List<Int>], pegs: [Int], rings: [Int]) -> Int? {
  with_rings = answers.filter(answer => rings.all(ring => answer.has(ring)))
  best = with_rings.sorted().min_by(answer => lifts(pegs, answer)) else panic("no answer")
  best.first_where(notch => not pegs.has(notch) and not rings.has(notch))
}

fn lifts(pegs: [Int], answer: [Int]) -> Int {
  var left = pegs.list()
  while not left.all(peg => answer.has(peg)) { _ = left.pop() }
  pegs.size - left.size
}

fn choices(items: [Int], count: Int) -> List<List<Int>> {
  if count == 0 { return [[]] }
  var found = List<List<Int>>()
  for i, item in items {
    found.append(choices(items[i + 1..], count - 1).map(rest => [item] + rest))
  }

  found
}
