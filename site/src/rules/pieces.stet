// Counts the pieces that a circle is cut into when every pair of its pegs is joined.
import ./exact
import ./pegs { Pegs }
import ./rim { Line, Rim }

part proofs/lines

// A point that three or more lines go through.
pub data Meeting { lines: List<Line> } where lines.size >= 3

// The pieces that would open up between these lines if they were nudged apart.
pub fn Meeting.cost(self) -> Int {
  claim result >= 1
  claim if @lines.size == 3 { result == 1 }

  (@lines.size - 1) * (@lines.size - 2) / 2
}

// The count when no three lines meet. The circle starts as one piece, and gains another for each
// line and for each crossing. Any two pegs make a line, and any four make a crossing.
pub fn most_pieces(pegs: Int) -> Int {
  lines = pegs * (pegs - 1) / 2
  crossings = pegs * (pegs - 1) * (pegs - 2) * (pegs - 3) / 24
  1 + lines + crossings
}

pub fn count_pieces(pegs: Pegs) -> Int {
  claim result <= most_pieces(pegs.size())

  most_pieces(pegs.size()) - lost_pieces(pegs)
}

pub fn lost_pieces(pegs: Pegs) -> Int { find_meetings(pegs).sum(meeting => meeting.cost()) }

pub fn lines_of(pegs: Pegs) -> List<Line> {
  // Every two pegs are joined once, and there's no other line.
  claim every line: Line {
    result.count_of(line) == Int(pegs.has(line.from) and pegs.has(line.to))
  }

  claim is_in_order(result)
  claim most_pieces(pegs.size()) == 1 + result.size + count_crossings(result)

  clockwise = pegs.clockwise()
  lines = lines_between(clockwise)
  proof all_joined(clockwise, lines)
  lines
}

pub fn find_meetings(pegs: Pegs) -> List<Meeting> { meetings_of(pegs.rim, lines_of(pegs)) }

fn lines_between(clockwise: [Int]) -> List<Line> {
  proved require is_clockwise(clockwise)
  claim result == joined(clockwise, clockwise.size, clockwise.size + 1)

  var lines = List<Line>()
  for i, from in clockwise {
    invariant lines == joined(clockwise, i, i + 1)

    for j, to in clockwise[i + 1..] {
      invariant lines == joined(clockwise, i, i + 1 + j)

      lines.push(Line { from, to })
    }
  }

  lines
}

fn meetings_of(rim: Rim, lines: [Line]) -> List<Meeting> {
  var found = List<Meeting>()
  for i, first in lines {
    crossing = lines.filter(line => line.crosses(first))
    for second in lines[i + 1..] {
      if not second.crosses(first) { continue }
      others = crossing.filter(third => exact.meet(rim, first, second, third))

      // Every pair of a meeting's lines leads to it, so only its two earliest record it.
      if others.first() is some(third) and third.from > second.from {
        found.push(Meeting { lines: [first, second] + others })
      }
    }
  }

  found
}
