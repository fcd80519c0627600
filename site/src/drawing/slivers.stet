// Finds the places where lines look as if they meet, but don't.
import ./geometry { Point, radius }
import ./panes { Pane }

// A pane that's narrower than this is hard to see among the lines round it.
const widest_sliver = 3.5

pub data Sliver { pane: Pane, width: F64 }

pub fn smallest_sliver(panes: [Pane]) -> Sliver? {
  slivers = panes.filter(is_inland).map(pane => Sliver { pane, width: width_of(pane) })
  slivers
    .filter(sliver => sliver.width < widest_sliver)
    .min_by(sliver => sliver.width.ordered_bits())
}

// A pane that touches the rim may be tiny too, but its lines are spreading from a peg.
fn is_inland(pane: Pane) -> Bool {
  pane.corners.all(corner => corner.distance_to(Point { x: 0.0, y: 0.0 }) < radius - 0.01)
}

fn width_of(pane: Pane) -> F64 {
  var width = 0.0
  for corner in pane.corners {
    for other in pane.corners { width = max(width, corner.distance_to(other)) }
  }

  width
}
