// Counts the pieces that a circle is cut into when every pair of its pegs is joined.
import ./ceva { are_concurrent }
import ./exact
import ./pegs { Pegs }
import ./rim { Line, Rim }

part proofs/count
part proofs/lines
part proofs/meetings

// This many join the pegs of the largest rim when it's full.
const most_lines = 30 * 29 / 2

// A point that three or more lines go through.
pub data Meeting { lines: List<Line> } where 3 <= lines.size <= most_lines

// The pieces that would open up between these lines if they were nudged apart.
pub fn Meeting.cost(self) -> Int {
  claim result >= 1
  claim if @lines.size == 3 { result == 1 }
  claim if @lines.size == 4 { result == 3 }
  claim if @lines.size == 5 { result == 6 }

  (@lines.size - 1) * (@lines.size - 2) / 2
}

// The count when no three lines meet. The circle starts as one piece, and gains another for each
// line and for each crossing. Any two pegs make a line, and any four make a crossing.
pub fn most_pieces(pegs: Int) -> Int {
  lines = pegs * (pegs - 1) / 2
  crossings = pegs * (pegs - 1) * (pegs - 2) * (pegs - 3) / 24
  1 + lines + crossings
}

// The true count, found by drawing the lines one at a time. The points where a line crosses earlier
// ones divide it into stretches, and each stretch cuts one piece in two.
spec fn pieces_cut_by(rim: Rim, lines: [Line]) -> Int {
  claim result > lines.size

  last = lines.last() else return 1
  drawn = lines[..lines.size - 1]
  pieces_cut_by(rim, drawn) + 1 + drawn.count(line => is_new_point(rim, drawn, line, last))
}

// Where several lines cross `last` at one point, only the one that starts first is counted.
spec fn is_new_point(rim: Rim, drawn: [Line], line: Line, last: Line) -> Bool {
  line.crosses(last) and not any other in drawn {
    other.from < line.from and are_concurrent(rim, line, last, other)
  }
}

// The same count, for claims about arrangements that no code has counted.
pub spec fn pieces_of(pegs: Pegs) -> Int {
  clockwise = pegs.notches.sorted()
  pieces_cut_by(pegs.rim, joined(clockwise, clockwise.size, clockwise.size + 1))
}

pub fn count_pieces(pegs: Pegs) -> Int {
  claim result == pieces_cut_by(pegs.rim, lines_of(pegs))
  claim result == pieces_of(pegs)
  claim result <= most_pieces(pegs.size())
  claim never panics
  claim terminates

  most_pieces(pegs.size()) - lost_pieces(pegs)
}

pub fn lost_pieces(pegs: Pegs) -> Int {
  claim result == most_pieces(pegs.size()) - pieces_cut_by(pegs.rim, lines_of(pegs))

  meetings = find_meetings(pegs)
  proof count_is_exact(pegs.rim, lines_of(pegs), meetings)

  // These show that the sum can't overflow.
  prove lines_of(pegs).size <= most_lines
  prove meetings.size <= meetings.sum(meeting => cost_of(meeting))
  prove meetings.sum(meeting => cost_of(meeting)) <= most_pieces(pegs.size()) <= 30000
  meetings.sum(meeting => meeting.cost())
}

pub fn lines_of(pegs: Pegs) -> List<Line> {
  // Every two pegs are joined once, and there's no other line.
  claim every line: Line {
    result.count_of(line) == Int(pegs.has(line.from) and pegs.has(line.to))
  }

  claim is_in_order(result)
  claim most_pieces(pegs.size()) == 1 + result.size + count_crossings(result)

  clockwise = pegs.clockwise()
  lines = lines_between(clockwise)
  proof all_joined(clockwise, lines)
  lines
}

pub fn find_meetings(pegs: Pegs) -> List<Meeting> {
  claim are_the_meetings(pegs.rim, lines_of(pegs), result)

  meetings_of(pegs.rim, lines_of(pegs))
}

// Every point that three or more lines go through is listed once, and nothing else is.
spec fn are_the_meetings(rim: Rim, lines: [Line], meetings: [Meeting]) -> Bool {
  (every meeting in meetings { is_whole(rim, lines, meeting) }) and every a in lines {
    every b in lines {
      if a.crosses(b) { is_listed(lines_through(rim, lines, a, b), meetings) }
    }
  }
}

spec fn is_listed(through: [Line], meetings: [Meeting]) -> Bool {
  meetings.count(meeting => meeting.lines == through) == if through.size >= 3 { 1 } else { 0 }
}

spec fn is_whole(rim: Rim, lines: [Line], meeting: Meeting) -> Bool {
  (a, b) = (meeting.lines[0], meeting.lines[1])
  a.crosses(b) and meeting.lines == lines_through(rim, lines, a, b)
}

// The lines that go through the point where a crosses b.
spec fn lines_through(rim: Rim, lines: [Line], a: Line, b: Line) -> [Line] {
  lines.filter(line => goes_through(rim, a, b, line))
}

spec fn goes_through(rim: Rim, a: Line, b: Line, line: Line) -> Bool {
  line == a or line == b or are_concurrent(rim, a, b, line)
}

fn lines_between(clockwise: [Int]) -> List<Line> {
  proved require is_clockwise(clockwise)
  claim result == joined(clockwise, clockwise.size, clockwise.size + 1)

  var lines = List<Line>()
  for i, from in clockwise {
    for j, to in clockwise[i + 1..] {
      invariant lines == joined(clockwise, i, i + 1 + j)

      lines.push(Line { from, to })
    }
  }

  lines
}

fn meetings_of(rim: Rim, lines: [Line]) -> List<Meeting> {
  proved require is_drawing(rim, lines), lines.size <= most_lines
  claim are_the_meetings(rim, lines, result)

  var found = List<Meeting>()
  for i, first in lines {
    invariant has_found(rim, lines, found, i, i + 1)

    crossing = lines.filter(line => line.crosses(first))
    for j, second in lines[i + 1..] {
      invariant has_found(rim, lines, found, i, i + 1 + j)

      if not second.crosses(first) { continue }
      if not meets_a_later(rim, first, second, crossing) {
        proof none_is_later(rim, lines, first, second)
        continue
      }

      others = crossing.filter(third => exact.meet(rim, first, second, third))
      prove others == crossing.filter(third => are_concurrent(rim, first, second, third))
      proof only_the_earliest(rim, lines, first, second, others)

      // Every pair of a meeting's lines leads to it, so only its two earliest record it.
      if others.first() is some(third) and third.from > second.from {
        found.push(Meeting { lines: [first, second] + others })
      }
    }
  }

  proof all_are_found(rim, lines, found)
  found
}

// Most crossings are of just two lines, and this tells so with a third of the work.
fn meets_a_later(rim: Rim, first: Line, second: Line, thirds: [Line]) -> Bool {
  claim result == any third in thirds {
    third.from > second.from and are_concurrent(rim, first, second, third)
  }

  thirds.any(third => third.from > second.from and exact.meet(rim, first, second, third))
}
