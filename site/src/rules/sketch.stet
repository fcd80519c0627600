// The studio's circles, which have no total to reach.
import json { Json }
import ./pegs { Pegs }
import ./rim { Rim }
import ./salvage

// With more pegs than this, most panes are thinner than the lines between them.
pub const most_pegs = 12

// `palette` chooses the colors, and moves on with each new circle.
pub type Sketch {
  pub readonly pegs: Pegs,
  pub readonly is_glazed: Bool = false,
  pub readonly palette: u8 = 0,
}
  // A full circle is always glazed, so the marker never runs with no peg to plant.
  claim @pegs.size() < most_pegs or (@pegs.size() == most_pegs and @is_glazed)
  claim every method { @pegs.rim == old @pegs.rim }

pub Sketch is Json

pub fn Sketch.new(rim: Rim) -> Sketch {
  claim result.pegs.rim == rim and result.pegs.size() == 0 and not result.is_glazed

  Sketch { pegs: Pegs(rim) }
}

pub fn Sketch.is_full(self) -> Bool { @pegs.size() == most_pegs }

pub fn Sketch.plant(edit self, notch: Int) {
  claim if old (not @is_glazed and @pegs.rim.has(notch) and not @pegs.has(notch)) {
    @pegs.notches == old @pegs.notches + [notch] and @is_glazed == (@pegs.size() == 12)
  } else {
    identical(self, old self)
  }

  if not @is_glazed and @pegs.plant(notch) { @is_glazed = @pegs.size() == most_pegs }
}

pub fn Sketch.lift(edit self) {
  claim @pegs.notches == old @pegs.notches[..max(@pegs.size() - 1, 0)] and not @is_glazed

  @pegs = @pegs.first(max(@pegs.size() - 1, 0))
  @is_glazed = false
}

pub fn Sketch.toggle_glaze(edit self) {
  claim @pegs == old @pegs and (@is_full() or @is_glazed != old @is_glazed)

  @is_glazed = @is_full() or not @is_glazed
}

// Returns false if its pegs aren't those that the player agreed to erase. Their order doesn't
// matter.
pub fn Sketch.erase(edit self, agreed: Pegs) -> Bool {
  claim result
    == (agreed.rim == @pegs.rim
      and every notch: Int { (old @pegs).has(notch) == agreed.has(notch) })
  claim if result { @pegs.size() == 0 and not @is_glazed } else { identical(self, old self) }

  // No peg is lost that the player wasn't asked about.
  claim every notch in old @pegs.notches { @pegs.has(notch) or agreed.has(notch) }

  is_same =
    agreed.rim == @pegs.rim and agreed.has_all(@pegs.notches) and @pegs.has_all(agreed.notches)
  if not is_same { return false }
  @pegs = Pegs(@pegs.rim)
  @is_glazed = false
  @palette = @palette +% 1
  true
}

// Each rim has a sketch of its own, as it's saved in the browser.
pub type Sketchbook { sketches: Map<Rim, Sketch> = Map() }
  claim every rim, sketch in @sketches { sketch.pegs.rim == rim }

pub Sketchbook is Json

pub fn Sketchbook.new() -> Sketchbook { Sketchbook {} }

pub fn read_sketchbook(text: Str) -> Sketchbook? {
  salvage.record(text, Sketchbook(), (edit book, saved) => {
    for item in saved.at("sketches").as_list() else json.no_items {
      (rim, sketch) = salvage.entry<(Rim, Sketch)>(item) else continue
      if sketch.pegs.rim == rim { book.keep(sketch) }
    }
  })
}

pub fn Sketchbook.sketch(self, rim: Rim) -> Sketch {
  claim result.pegs.rim == rim

  @sketches.get(rim) else Sketch(rim)
}

pub fn Sketchbook.keep(edit self, sketch: Sketch) {
  claim @sketch(sketch.pegs.rim) == sketch

  // Work on one rim never spoils another's.
  claim every rim: Rim {
    rim == sketch.pegs.rim or @sketch(rim) == (old self).sketch(rim)
  }

  @sketches[sketch.pegs.rim] = sketch
}
