// Tells which symmetries some pegs have, for the tests of clues.
import ./pegs { Pegs }

// The mirror goes through the center and `axis`, which is counted in half notches from the top.
pub fn has_mirror(pegs: Pegs, axis: Int) -> Bool {
  pegs.notches.all(notch => pegs.has(pegs.rim.wrap(axis - notch)))
}

// Whether the pegs look the same after one of `parts` equal parts of a turn.
pub fn has_turn(pegs: Pegs, parts: Int) -> Bool {
  pegs.rim.notches % parts == 0
    and pegs.notches.all(notch => pegs.has(pegs.rim.wrap(notch + pegs.rim.notches / parts)))
}
