// How hard each total is to reach, found by counting the pieces of every arrangement.
import ./pegs { Pegs }
import ./pieces { count_pieces, pieces_of }
import ./shared { Layout }

pub data Odds { wins: Int, arrangements: Int }

// Counting is slow, so it's done once for a layout, and not for each total that's tried.
pub type Survey { pub readonly layout: Layout, arrangements: List<Pegs>, totals: List<Int> }
  // Each way to plant the hidden pegs is listed once, and nothing else is.
  claim every pegs: Pegs {
    @arrangements.count_of(pegs) == Int(is_arrangement(@layout, pegs))
  }
  claim @totals == @arrangements.map(pegs => pieces_of(pegs))

pub fn Survey.new(layout: Layout) -> Survey {
  claim result.layout == layout

  request = layout.request()
  arrangements = ways_to_go_on(request.answer.first(request.given), request.answer.size(), 0)
  Survey { layout, arrangements, totals: arrangements.map(pegs => count_pieces(pegs)) }
}

pub fn Survey.odds(self, total: Int) -> Odds {
  claim result.arrangements == @arrangements.size
  claim result.wins == @arrangements.count(pegs => pieces_of(pegs) == total)

  Odds { wins: @totals.count(pieces => pieces == total), arrangements: @arrangements.size }
}

// The same given pegs, with hidden ones that make the total. So a puzzle needs no total of its own,
// and can't ask for one that no arrangement makes.
pub fn Survey.layout_for(self, total: Int) -> Layout? {
  claim (result is none) == (@odds(total).wins == 0)
  claim if result is some(layout) {
    layout.request().pieces == total
      and layout.rim == @layout.rim
      and layout.given == @layout.given
      and layout.hidden.size == @layout.hidden.size
  }

  // The window's own total changes nothing. For any other, no answer comes earlier clockwise.
  claim if total == @layout.request().pieces { result == @layout }
  claim if total != @layout.request().pieces and result is some(layout) {
    every pegs in @arrangements {
      pieces_of(pegs) != total or layout.request().answer.notches <= pegs.notches
    }
  }

  if total == @layout.request().pieces { return @layout }
  first = @arrangements[try @totals.find(total)]
  Layout.at(@layout.rim, @layout.given, first.notches[@layout.given.size..])
}

// Whether these are the given pegs, and then as many more as are hidden, in their clockwise order.
spec fn is_arrangement(layout: Layout, pegs: Pegs) -> Bool {
  request = layout.request()
  goes_on(request.answer.first(request.given), pegs, request.answer.size(), 0)
}

// Whether `whole` is `start` and then more pegs, which run clockwise from the notch `from` on.
spec fn goes_on(start: Pegs, whole: Pegs, size: Int, from: Int) -> Bool {
  whole.rim == start.rim
    and whole.notches.size == size
    and start.notches.is_prefix_of(whole.notches)
    and every i in start.notches.size..size {
      whole.notches[i] >= from and every j in i + 1..size { whole.notches[i] < whole.notches[j] }
    }
}

fn ways_to_go_on(start: Pegs, size: Int, from: Int) -> List<Pegs> {
  claim every pegs: Pegs {
    result.count_of(pegs) == Int(goes_on(start, pegs, size, from))
  }

  if start.size() == size { return [copy start] }
  if from >= start.rim.notches { return [] }
  without = ways_to_go_on(start, size, from + 1)
  var more = copy start
  if more.plant(from) { ways_to_go_on(more, size, from + 1) + without } else { without }
}
