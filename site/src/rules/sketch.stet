// A circle in the studio, which has no total to reach.
import ./pegs { Pegs }
import ./rim { Rim }

// With more pegs than this, most panes are thinner than the lines between them.
pub const most_pegs = 12

pub type Sketch { pub readonly pegs: Pegs, pub readonly is_glazed: Bool = false }
  // A full circle is always glazed, so the marker never runs with no peg to plant.
  claim @pegs.size() < most_pegs or (@pegs.size() == most_pegs and @is_glazed)
  claim every method { @pegs.rim == old @pegs.rim }

pub fn Sketch.new(rim: Rim) -> Sketch {
  claim result.pegs.rim == rim and result.pegs.size() == 0 and not result.is_glazed

  Sketch { pegs: Pegs(rim) }
}

pub fn Sketch.is_full(self) -> Bool { @pegs.size() == most_pegs }

pub fn Sketch.plant(edit self, notch: Int) {
  claim if old (not @is_glazed and @pegs.rim.has(notch) and not @pegs.has(notch)) {
    @pegs.notches == old @pegs.notches + [notch] and @is_glazed == (@pegs.size() == 12)
  } else {
    identical(self, old self)
  }

  if not @is_glazed and @pegs.plant(notch) { @is_glazed = @pegs.size() == most_pegs }
}

pub fn Sketch.lift(edit self) {
  claim @pegs.notches == old @pegs.notches[..max(@pegs.size() - 1, 0)] and not @is_glazed

  @pegs = @pegs.first(max(@pegs.size() - 1, 0))
  @is_glazed = false
}

pub fn Sketch.toggle_glaze(edit self) {
  claim @pegs == old @pegs and (@is_full() or @is_glazed != old @is_glazed)

  @is_glazed = @is_full() or not @is_glazed
}
