// Positions in the picture, where the circle is centered on (0, 0) and y points down. These are
// only for drawing. No count depends on them.
import math { tau }
import ../rules/rim { Line, Rim }

pub const radius = 100.0

pub data Point { x: F64, y: F64 }

// The point at a fraction of a turn clockwise from the top.
pub fn polar(turns: F64, distance: F64) -> Point {
  Point { x: distance * (turns * tau).sin(), y: -distance * (turns * tau).cos() }
}

pub fn notch_point(rim: Rim, notch: Int) -> Point { polar(F64(notch) / F64(rim.notches), radius) }

// The notch that's most nearly in the direction of a point from the center.
pub fn nearest_notch(rim: Rim, point: Point) -> Int {
  turns = point.x.atan2(-point.y) / tau
  rim.wrap((turns * F64(rim.notches)).round().to_int_clamped())
}

pub fn Point.distance_to(self, other: Point) -> F64 { (@x - other.x).hypot(@y - other.y) }

pub fn Point.toward(self, other: Point, fraction: F64) -> Point {
  Point { x: @x + (other.x - @x) * fraction, y: @y + (other.y - @y) * fraction }
}

pub data Segment { from: Point, to: Point }

pub fn Segment.new(rim: Rim, line: Line) -> Segment {
  Segment { from: notch_point(rim, line.from), to: notch_point(rim, line.to) }
}

// How far a point is from the line. It's positive on the side of the arc that runs clockwise from
// `from` to `to`.
pub fn Segment.offset(self, point: Point) -> F64 {
  area = (@to.y - @from.y) * (point.x - @from.x) - (@to.x - @from.x) * (point.y - @from.y)
  area / @from.distance_to(@to)
}

// Where a segment that goes from one side of this line to the other crosses it.
pub fn Segment.crossing(self, other: Segment) -> Point {
  (start, end) = (@offset(other.from), @offset(other.to))
  other.from.toward(other.to, start / (start - end))
}

// The `d` of an SVG path round these corners.
pub fn outline(corners: [Point]) -> Text {
  "M" + corners.map(corner => "{corner.x.to_fixed(3)} {corner.y.to_fixed(3)}").join("L") + "Z"
}
