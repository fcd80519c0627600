// Which pegs of a studio circle are to be hidden in a puzzle. It has its own copy of the circle.
import ./pegs { Pegs }
import ./shared { Layout, fewest_pegs, most_hidden }
import ./sketch { most_pegs }

pub type PegChoice { pub readonly pegs: Pegs, pub readonly hidden: List<Int> = [] }
  claim 6 <= @pegs.size() <= 12 and @hidden.size <= 3
  claim every i, notch in @hidden { @pegs.has(notch) and not @hidden[..i].has(notch) }
  claim every method { @pegs == old @pegs }

pub fn PegChoice.from(pegs: Pegs) -> PegChoice? {
  claim (result is not none) == (6 <= pegs.size() <= 12)
  claim if result is some(choice) { choice.pegs == pegs and choice.hidden.is_empty() }

  if fewest_pegs <= pegs.size() <= most_pegs { PegChoice { pegs } } else { none }
}

// Hides a peg, or brings it back. Returns false if it would be one too many, or there's no such
// peg.
pub fn PegChoice.toggle(edit self, notch: Int) -> Bool {
  claim result == (@pegs.has(notch) and old (@hidden.has(notch) or @hidden.size < 3))
  claim every other: Int {
    (@hidden.has(other) != (old @hidden).has(other)) == (result and other == notch)
  }

  match @hidden.find(notch) {
    some(place) => _ = @hidden.remove(place)
    none if @pegs.has(notch) and @hidden.size < most_hidden => @hidden.push(notch)
    none => return false
  }

  true
}

pub fn PegChoice.layout(self) -> Layout? {
  claim (result is none) == @hidden.is_empty()

  // The pegs that aren't hidden are given, and no peg is gained or lost.
  claim if result is some(layout) {
    layout.rim == @pegs.rim and every notch: Int {
      layout.hidden.has(notch) == @hidden.has(notch)
        and layout.given.has(notch) == (@pegs.has(notch) and not @hidden.has(notch))
    }
  }

  given = @pegs.notches.filter(notch => not @hidden.has(notch))
  spec taken = @pegs.notches.filter(notch => @hidden.has(notch))
  prove given.size + taken.size == @pegs.size()
  proof pigeonhole(@hidden, notch => notch, taken)
  proof pigeonhole(taken, notch => notch, @hidden)
  Layout.at(@pegs.rim, given, @hidden)
}
