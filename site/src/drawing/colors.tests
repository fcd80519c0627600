import ../rules/pegs { Pegs }
import ./geometry { Point }
import ./panes { cut_panes }

test "a window that has a mirror is colored the same on both sides" {
  scheme = scheme_for(each(0..6))
  panes = cut_panes(Pegs.at(:eighteen, [0, 2, 5, 7, 9, 11, 13, 16]) else panic("bad pegs"))
  for pane in panes {
    reflected = Point { x: -pane.middle().x, y: pane.middle().y }
    twin = panes.first_where(other => other.middle().distance_to(reflected) < 1e-6)
    expect twin.map(other => scheme.glass_for(other)) == scheme.glass_for(pane)
  }
}
