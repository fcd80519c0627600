// Cuts the circle into the shapes that are colored.
import ../rules/pegs { Pegs }
import ../rules/pieces { lines_of }
import ./geometry { Point, Segment, polar, radius }

// The circle is drawn with this many sides, so that it has a corner at every notch of every rim.
const circle_corners = 360

// A corner that's this close to a line is on it. Rounding is far smaller, and the nearest miss on
// any rim is far larger.
const rounding = 1e-7

// `depth` is the number of lines between the pane and the center of the circle.
pub data Pane { corners: List<Point>, depth: Int }

pub fn Pane.middle(self) -> Point {
  count = F64(@corners.size)
  Point { x: @corners.sum(corner => corner.x) / count, y: @corners.sum(corner => corner.y) / count }
}

pub fn cut_panes(pegs: Pegs) -> List<Pane> {
  circle = List.filled_by(circle_corners, i => polar(F64(i) / F64(circle_corners), radius))
  var panes: List<Pane> = [Pane { corners: circle, depth: 0 }]
  for line in lines_of(pegs) {
    knife = Segment(pegs.rim, line)
    panes = panes.flat_map(pane => pane.cut(knife))
  }

  panes
}

// The parts of the pane on each side of the line, of which there may be only one.
fn Pane.cut(self, knife: Segment) -> List<Pane> {
  sides = @corners.map(corner => side_of(knife, corner))
  center_side = side_of(knife, Point { x: 0.0, y: 0.0 })
  [-1, 1].filter(side => sides.has(side)).map(side => Pane {
    corners: @corners_on(side, sides, knife),
    depth: if side == -center_side { @depth + 1 } else { @depth },
  })
}

fn Pane.corners_on(self, side: Int, sides: [Int], knife: Segment) -> List<Point> {
  var kept = List<Point>()
  for i, corner in @corners {
    next = (i + 1) % @corners.size
    if sides[i] != -side { kept.push(corner) }
    if sides[i] * sides[next] < 0 {
      kept.push(knife.crossing(Segment { from: corner, to: @corners[next] }))
    }
  }

  kept
}

// This is 1 or -1, or 0 for a point on the line.
fn side_of(knife: Segment, point: Point) -> Int {
  offset = knife.offset(point)
  if offset > rounding { 1 } else if offset < -rounding { -1 } else { 0 }
}
