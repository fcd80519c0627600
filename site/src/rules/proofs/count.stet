// Proves that the meetings' costs are just what's missing from the count.
//
// When a line is drawn, it gains a piece for each earlier line that it crosses, except that a
// crossing is wasted if a still earlier line goes through the same point. At a meeting, that's true
// of each two of its lines that leave out the first, and the number of those pairs is its cost.
part of pieces

proof fn count_is_exact(rim: Rim, lines: [Line], meetings: [Meeting]) {
  require is_drawing(rim, lines), are_the_meetings(rim, lines, meetings)
  claim pieces_cut_by(rim, lines)
    == 1 + lines.size + count_crossings(lines) - meetings.sum(meeting => cost_of(meeting))

  drawing_wastes(rim, lines, lines.size)
  prove every a in lines {
    every b in lines {
      if is_before(a, b) {
        Int(is_wasted(rim, lines, a, b)) == count_payers(meetings, a, b)
      }
    }
  } by {
    if is_before(a, b) { one_meeting_pays(rim, lines, meetings, a, b) }
  }

  pairs_same(
    lines,
    (a, b) => Int(is_wasted(rim, lines, a, b)),
    (a, b) => count_payers(meetings, a, b),
  )
  costs_add_up(rim, lines, meetings)
}

spec fn cost_of(meeting: Meeting) -> Int { (meeting.lines.size - 1) * (meeting.lines.size - 2) / 2 }

spec fn is_wasted(rim: Rim, lines: [Line], a: Line, b: Line) -> Bool {
  opaque
  any other in lines { other.from < a.from and are_concurrent(rim, a, b, other) }
}

proof fn drawing_wastes(rim: Rim, lines: [Line], count: Int) {
  require is_in_order(lines), 0 <= count <= lines.size
  claim pieces_cut_by(rim, lines[..count])
    == 1
      + count
      + count_crossings(lines[..count])
      - sum_pairs(lines[..count], (a, b) => Int(is_wasted(rim, lines, a, b)))

  if count > 0 {
    (drawn, last) = (lines[..count - 1], lines[count - 1])
    drawing_wastes(rim, lines, count - 1)
    prove every line in drawn {
      Int(is_new_point(rim, drawn, line, last))
        == Int(line.crosses(last)) - Int(is_wasted(rim, lines, line, last))
    }
  }
}

spec fn is_latecomer(meeting: Meeting, line: Line) -> Bool {
  opaque
  meeting.lines.has(line) and line != meeting.lines[0]
}

spec fn count_payers(meetings: [Meeting], a: Line, b: Line) -> Int {
  meetings.count(meeting => is_latecomer(meeting, a) and is_latecomer(meeting, b))
}

proof fn one_meeting_pays(rim: Rim, lines: [Line], meetings: [Meeting], a: Line, b: Line) {
  require is_drawing(rim, lines), are_the_meetings(rim, lines, meetings)
  require lines.has(a), lines.has(b), is_before(a, b)
  claim count_payers(meetings, a, b) == Int(is_wasted(rim, lines, a, b))

  through = lines_through(rim, lines, a, b)
  wasted_is_not_first(rim, lines, a, b)
  prove every meeting in meetings {
    (is_latecomer(meeting, a) and is_latecomer(meeting, b))
      == (is_wasted(rim, lines, a, b) and meeting.lines == through)
  } by {
    if meeting.lines.has(a) and meeting.lines.has(b) {
      same_lines(rim, lines, meeting.lines[0], meeting.lines[1], a, b)
    }
  }

  if is_wasted(rim, lines, a, b) { prove is_listed(through, meetings) }
}

proof fn wasted_is_not_first(rim: Rim, lines: [Line], a: Line, b: Line) {
  require is_in_order(lines), lines.has(a), lines.has(b), is_before(a, b)

  spec through = lines_through(rim, lines, a, b)
  claim through.has(a), through.has(b), through[0] != b
  claim is_wasted(rim, lines, a, b) == (through[0] != a)
  claim if through[0] != a { a.crosses(b) and through.size >= 3 }

  filter_in_order(lines, line => goes_through(rim, a, b, line))
}

proof fn costs_add_up(rim: Rim, lines: [Line], meetings: [Meeting]) {
  require is_in_order(lines), every meeting in meetings { is_whole(rim, lines, meeting) }
  claim sum_pairs(lines, (a, b) => count_payers(meetings, a, b))
    == meetings.sum(meeting => cost_of(meeting))

  if meetings.last() is some(last) {
    rest = meetings[..meetings.size - 1]
    costs_add_up(rim, lines, rest)
    pairs_add(
      lines,
      (a, b) => count_payers(rest, a, b),
      (a, b) => Int(is_latecomer(last, a) and is_latecomer(last, b)),
      (a, b) => count_payers(meetings, a, b),
    )
    pairs_of_latecomers(rim, lines, last)
  }
}

proof fn pairs_of_latecomers(rim: Rim, lines: [Line], meeting: Meeting) {
  require is_in_order(lines), is_whole(rim, lines, meeting)
  claim sum_pairs(lines, (a, b) => Int(is_latecomer(meeting, a) and is_latecomer(meeting, b)))
    == cost_of(meeting)

  count_latecomers(rim, lines, meeting)
  pairs_of_some(lines, line => is_latecomer(meeting, line), meeting.lines.size - 1)
}

proof fn count_latecomers(rim: Rim, lines: [Line], meeting: Meeting) {
  require is_in_order(lines), is_whole(rim, lines, meeting)
  claim lines.count(line => is_latecomer(meeting, line)) == meeting.lines.size - 1

  (a, b) = (meeting.lines[0], meeting.lines[1])
  at = lines.find(a) else 0
  count_differs_at(
    lines,
    at,
    line => is_latecomer(meeting, line),
    line => goes_through(rim, a, b, line),
  )
}

proof fn pairs_same(lines: [Line], one: fn(Line, Line) -> Int, other: fn(Line, Line) -> Int) {
  require is_in_order(lines)
  require every a in lines {
    every b in lines {
      if is_before(a, b) { one(a, b) == other(a, b) }
    }
  }

  claim sum_pairs(lines, one) == sum_pairs(lines, other)

  if lines.size > 0 { pairs_same(lines[..lines.size - 1], one, other) }
}

proof fn pairs_add(
  lines: [Line],
  one: fn(Line, Line) -> Int,
  other: fn(Line, Line) -> Int,
  both: fn(Line, Line) -> Int,
) {
  require every a in lines {
    every b in lines { both(a, b) == one(a, b) + other(a, b) }
  }

  claim sum_pairs(lines, both) == sum_pairs(lines, one) + sum_pairs(lines, other)

  if lines.size > 0 { pairs_add(lines[..lines.size - 1], one, other, both) }
}

proof fn pairs_of_some(lines: [Line], is_chosen: fn(Line) -> Bool, count: Int) {
  require count == lines.count(is_chosen)
  claim 2 * sum_pairs(lines, (a, b) => Int(is_chosen(a) and is_chosen(b))) == count * (count - 1)

  if lines.last() is some(last) {
    pairs_of_some(lines[..lines.size - 1], is_chosen, count - Int(is_chosen(last)))
  }
}
