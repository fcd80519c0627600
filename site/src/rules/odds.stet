// How hard a request is, found by counting the pieces of every arrangement.
import ./pegs { Pegs }
import ./pieces { count_pieces, pieces_of }
import ./request { Request }

pub data Odds { wins: Int, arrangements: Int }

pub fn odds_of(request: Request) -> Odds {
  claim if arrangements_of(request) returns all {
    result.arrangements == all.size
      and result.wins == all.count(pegs => pieces_of(pegs) == request.pieces)
  }

  all = arrangements_of(request)
  Odds { wins: all.count(pegs => count_pieces(pegs) == request.pieces), arrangements: all.size }
}

// Each way to plant the missing pegs is listed once, in its clockwise order, and nothing else is.
fn arrangements_of(request: Request) -> List<Pegs> {
  claim every pegs: Pegs {
    result.count_of(pegs)
      == Int(goes_on(request.answer.first(request.given), pegs, request.answer.size(), 0))
  }

  ways_to_go_on(request.answer.first(request.given), request.answer.size(), 0)
}

// Whether `whole` is `start` and then more pegs, which run clockwise from the notch `from` on.
spec fn goes_on(start: Pegs, whole: Pegs, size: Int, from: Int) -> Bool {
  whole.rim == start.rim
    and whole.notches.size == size
    and start.notches.is_prefix_of(whole.notches)
    and every i in start.notches.size..size {
      whole.notches[i] >= from and every j in i + 1..size { whole.notches[i] < whole.notches[j] }
    }
}

fn ways_to_go_on(start: Pegs, size: Int, from: Int) -> List<Pegs> {
  claim every pegs: Pegs {
    result.count_of(pegs) == Int(goes_on(start, pegs, size, from))
  }

  if start.size() == size { return [copy start] }
  if from >= start.rim.notches { return [] }
  without = ways_to_go_on(start, size, from + 1)
  var more = copy start
  if more.plant(from) { ways_to_go_on(more, size, from + 1) + without } else { without }
}
