// The page and its tests count notches from 1, and the rules count them from 0.

pub fn from_one(notches: [Int]) -> List<Int> { notches.map(notch => notch + 1) }

pub fn from_zero(notches: [Int]) -> List<Int> { notches.map(notch => notch - 1) }

// The list that the circle's description should have.
pub fn spoken(notches: [Int]) -> Text {
  if notches.is_empty() { "none" } else { notches.sorted().map(notch => "{notch}").join(", ") }
}
