import math { pi }
import ../rules/pieces { count_pieces }
import ../rules/rim { Rim }

fn pegs_at(rim: Rim, picks: [u8]) -> Pegs {
  var pegs = Pegs(rim)
  for pick in picks { _ = pegs.plant(rim.wrap(pick)) }
  pegs
}

fn area(pane: Pane) -> F64 {
  var twice = 0.0
  for i, corner in pane.corners {
    next = pane.corners[(i + 1) % pane.corners.size]
    twice += corner.x * next.y - next.x * corner.y
  }

  twice / 2.0
}

// Cutting shapes and counting meetings are separate methods, so each checks the other.
test "there's a pane for each counted piece, and they fill the circle" (rim: Rim, picks: [u8; 12]) {
  pegs = pegs_at(rim, picks)
  panes = cut_panes(pegs)
  expect panes.size == count_pieces(pegs)
  expect panes.all(pane => area(pane) > 0.0)
  expect panes.sum(area).is_near(pi * radius * radius, 2.0)
}

test "every arrangement on the smallest rim has a pane for each counted piece" {
  set_time_limit(2m)
  for chosen in 0..4096 {
    notches = Rim.twelve.all_notches().filter(notch => (chosen >> notch) & 1 == 1)
    pegs = Pegs.at(:twelve, notches) else panic("bad pegs")
    expect cut_panes(pegs).size == count_pieces(pegs)
  }
}

test "the nearest miss on any rim keeps its tiny pane" {
  expect cut_panes(pegs_at(:thirty, [0, 4, 12, 19, 27, 29])).size == 31
}

test "a pentagram's panes get deeper from the middle out" {
  depths = cut_panes(pegs_at(:thirty, [0, 6, 12, 18, 24])).map(pane => pane.depth).sorted()
  expect depths == [0, 1, 1, 1, 1, 1, 2, 2, 2, 2, 2, 3, 3, 3, 3, 3]
}
