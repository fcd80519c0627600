import ../rules/pegs { Pegs }
import ./panes { cut_panes }

fn sliver_width(notches: [Int]) -> F64? {
  pegs = Pegs.at(:thirty, notches) else panic("bad pegs")
  smallest_sliver(cut_panes(pegs)).map(sliver => sliver.width.round_to(2))
}

expect sliver_width([0, 4, 6, 8, 14, 24]) == 0.44

test "there's no sliver in an empty circle, where lines really meet, or beside a peg" {
  expect sliver_width([]) is none
  expect sliver_width([0, 5, 10, 15, 20, 25]) is none
  expect sliver_width([29, 0, 1, 14, 15]) is none
}
