// How hard each total is to reach, found by counting the pieces of every arrangement.
import ./pegs { Pegs }
import ./pieces { count_pieces, pieces_of }
import ./shared { Layout }

pub data Odds { wins: Int, arrangements: Int }

// Counting is slow, so it's done once for a layout, and not for each total that's tried.
pub type Survey { pub readonly layout: Layout, arrangements: List<Pegs>, totals: List<Int> }
  // Each way to plant the hidden pegs is listed once, and nothing else is.
  claim every pegs: Pegs {
    @arrangements.count_of(pegs) == Int(is_arrangement(@layout, pegs))
  }
  claim runs_clockwise(@arrangements)
  claim @totals == @arrangements.map(pegs => pieces_of(pegs))

pub fn Survey.new(layout: Layout) -> Survey {
  claim result.layout == layout

  request = layout.request()
  arrangements = ways_to_go_on(request.answer.first(request.given), request.answer.size(), 0)
  Survey { layout, arrangements, totals: arrangements.map(pegs => count_pieces(pegs)) }
}

pub fn Survey.odds(self, total: Int) -> Odds {
  claim result.arrangements == @arrangements.size
  claim result.wins == @arrangements.count(pegs => pieces_of(pegs) == total)

  Odds { wins: @totals.count(pieces => pieces == total), arrangements: @arrangements.size }
}

// The same given pegs, with hidden ones that make the total. So a puzzle needs no total of its own,
// and can't ask for one that no arrangement makes.
pub fn Survey.layout_for(self, total: Int) -> Layout? {
  claim (result is none) == (@odds(total).wins == 0)
  claim if result is some(layout) {
    layout.rim == @layout.rim
      and layout.given == @layout.given
      and layout.hidden.size == @layout.hidden.size
  }

  claim if result is some(layout) and layout.request() returns request { request.pieces == total }

  // The window's own total changes nothing. For any other, no answer comes earlier clockwise.
  claim if total == @layout.request().pieces { result == @layout }
  claim if total != @layout.request().pieces
      and result is some(layout)
      and layout.request() returns request {
    every pegs in @arrangements {
      pieces_of(pegs) != total or pegs == request.answer or comes_before(request.answer, pegs)
    }
  }

  own = @layout.request()
  prove is_arrangement(@layout, own.answer)
  prove @arrangements.has(own.answer)
  if total == own.pieces { return @layout }
  place = try @totals.find(total)
  first = @arrangements[place]
  prove every i, pegs in @arrangements { @totals[i] == pieces_of(pegs) }
  layout_of(@layout, first)
}

fn layout_of(window: Layout, pegs: Pegs) -> Layout {
  proved require is_arrangement(window, pegs)
  claim result.rim == window.rim
    and result.given == window.given
    and result.hidden.size == window.hidden.size
  claim if result.request() returns request { request.answer == pegs }
  claim never panics

  hidden = pegs.notches[window.given.size..]
  Layout.at(window.rim, window.given, hidden) else panic("an arrangement makes no layout")
}

// Going clockwise from the top, at the first notch where they differ, it's `one` that has the peg.
spec fn comes_before(one: Pegs, other: Pegs) -> Bool {
  any notch in one.notches {
    not other.has(notch) and every earlier in other.notches { earlier > notch or one.has(earlier) }
  }
}

spec fn runs_clockwise(all: [Pegs]) -> Bool {
  every later in 0..all.size {
    every earlier in 0..later { comes_before(all[earlier], all[later]) }
  }
}

// Whether these are the given pegs, and then as many more as are hidden, in their clockwise order.
spec fn is_arrangement(layout: Layout, pegs: Pegs) -> Bool {
  pegs.rim == layout.rim
    and pegs.notches.size == layout.given.size + layout.hidden.size
    and layout.given.is_prefix_of(pegs.notches)
    and every i in layout.given.size..pegs.notches.size {
      every j in i + 1..pegs.notches.size { pegs.notches[i] < pegs.notches[j] }
    }
}

// Whether `whole` is `start` and then more pegs, which run clockwise from the notch `from` on.
spec fn goes_on(start: Pegs, whole: Pegs, size: Int, from: Int) -> Bool {
  whole.rim == start.rim
    and whole.notches.size == size
    and start.notches.is_prefix_of(whole.notches)
    and every i in start.notches.size..size {
      whole.notches[i] >= from and every j in i + 1..size { whole.notches[i] < whole.notches[j] }
    }
}

fn ways_to_go_on(start: Pegs, size: Int, from: Int) -> List<Pegs> {
  claim every pegs: Pegs {
    result.count_of(pegs) == Int(goes_on(start, pegs, size, from))
  }

  claim runs_clockwise(result)

  if start.size() == size { return [copy start] }
  if from >= start.rim.notches { return [] }
  without = ways_to_go_on(start, size, from + 1)
  var more = copy start
  if more.plant(from) { ways_to_go_on(more, size, from + 1) + without } else { without }
}
