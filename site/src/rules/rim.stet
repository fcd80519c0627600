// The notched rim, and the straight lines that join its notches. Notches are evenly spaced, and are
// numbered clockwise from 0 at the top.
import json { Json }

// Each size is a multiple of six, since on those rims three lines can meet in the most ways.
pub table Rim | notches: Int {
  twelve      | 12
  eighteen    | 18
  twenty_four | 24
  thirty      | 30
}

pub Rim is Json

pub fn Rim.has(self, notch: Int) -> Bool { 0 <= notch < @notches }

pub fn Rim.all_notches(self) -> List<Int> { List.filled_by(@notches, notch => notch) }

// The notch that's reached by counting clockwise from the top, as many times round as it takes.
pub fn Rim.wrap(self, steps: Int) -> Int {
  claim @has(result)

  steps.floor_mod(@notches)
}

pub data Line { from: Int, to: Int } where 0 <= from < to < 30

// Lines cross when their ends alternate round the rim. Two that share a peg only touch.
pub fn Line.crosses(self, other: Line) -> Bool {
  // The count's own standard uses this, so here it is another way: the other line has one end on
  // each side of this one.
  claim result
    == ([other.from, other.to].any(end => @from < end < @to)
      and [other.from, other.to].any(end => end < @from or end > @to))

  @from < other.from < @to < other.to or other.from < @from < other.to < @to
}

pub proof fn crossing_is_mutual(first: Line, second: Line) {
  claim first.crosses(second) == second.crosses(first)
  claim not first.crosses(first)
}
