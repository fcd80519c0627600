// Proves that `meetings_of` finds each point where lines meet once, with all its lines.
part of pieces

spec fn is_drawing(rim: Rim, lines: [Line]) -> Bool {
  is_in_order(lines) and every line in lines { rim.has(line.to) }
}

// Any two of the lines through a point will do to name it.
proof fn same_point(rim: Rim, a: Line, b: Line, c: Line, d: Line, line: Line) {
  require rim.has(a.to), rim.has(b.to), rim.has(c.to), rim.has(d.to), rim.has(line.to)
  require a.crosses(b), goes_through(rim, a, b, c), goes_through(rim, a, b, d), c != d
  claim c.crosses(d), goes_through(rim, a, b, line) == goes_through(rim, c, d, line)

  either_way(rim, a, b, d)
  either_way(rim, a, b, line)

  // Put c in place of a, and then d in place of b.
  if c == b {
    one_line_changes(rim, b, a, d, line)
  } else {
    one_line_changes(rim, b, a, c, d)
    one_line_changes(rim, b, a, c, line)
    either_way(rim, b, c, d)
    either_way(rim, b, c, line)
    one_line_changes(rim, c, b, d, line)
  }
}

proof fn either_way(rim: Rim, a: Line, b: Line, line: Line) {
  claim goes_through(rim, a, b, line) == goes_through(rim, b, a, line)
}

proof fn one_line_changes(rim: Rim, a: Line, b: Line, c: Line, line: Line) {
  require rim.has(a.to), rim.has(b.to), rim.has(c.to), rim.has(line.to)
  require a.crosses(b), goes_through(rim, a, b, c), c != a
  claim a.crosses(c), goes_through(rim, a, b, line) == goes_through(rim, a, c, line)

  exact.meeting_is_mutual(rim, a, b, c)
  if c != b and line != a and line != b and line != c {
    if are_concurrent(rim, a, b, line) { exact.meet_at_one_point(rim, a, b, c, line) }
  }
}

proof fn same_lines(rim: Rim, lines: [Line], a: Line, b: Line, c: Line, d: Line) {
  require is_drawing(rim, lines), lines.has(a), lines.has(b), a.crosses(b)
  require lines_through(rim, lines, a, b).has(c), lines_through(rim, lines, a, b).has(d), c != d
  claim c.crosses(d),
    lines.has(c),
    lines.has(d),
    lines_through(rim, lines, a, b) == lines_through(rim, lines, c, d)

  prove every line in lines {
    goes_through(rim, a, b, line) == goes_through(rim, c, d, line)
  } by {
    same_point(rim, a, b, c, d, line)
  }

  filter_same(lines, line => goes_through(rim, a, b, line), line => goes_through(rim, c, d, line))
}

proof fn filter_in_order(lines: [Line], keeps: fn(Line) -> Bool) {
  require is_in_order(lines)
  claim is_in_order(lines.filter(keeps))
}

// Whether these are the two earliest lines of a meeting.
spec fn leads(rim: Rim, lines: [Line], first: Line, second: Line) -> Bool {
  opaque
  through = lines_through(rim, lines, first, second)
  first.crosses(second) and through.size >= 3 and through[0] == first and through[1] == second
}

// The test in `meetings_of` picks out just those.
proof fn only_the_earliest(rim: Rim, lines: [Line], first: Line, second: Line, others: [Line]) {
  require is_drawing(rim, lines),
    lines.has(first),
    lines.has(second),
    is_before(first, second),
    first.crosses(second)
  require others == lines
    .filter(line => line.crosses(first))
    .filter(third => are_concurrent(rim, first, second, third))
  claim leads(rim, lines, first, second) == (others.size > 0 and others[0].from > second.from)
  claim if leads(rim, lines, first, second) {
    lines_through(rim, lines, first, second) == [first, second] + others
  }

  through = lines_through(rim, lines, first, second)
  unfold leads(rim, lines, first, second)
  filter_in_order(lines, line => line.crosses(first))
  filter_in_order(
    lines.filter(line => line.crosses(first)),
    third => are_concurrent(rim, first, second, third),
  )
  filter_in_order(lines, line => goes_through(rim, first, second, line))
  prove every line in through { line == first or line == second or others.has(line) }
  prove every line in others {
    through.has(line) and line.crosses(second) and line.crosses(first)
  }

  prove through.has(first) and through.has(second)
  if others.size > 0 and others[0].from > second.from {
    prove is_in_order([first, second] + others)
    same_members_sorted(through, [first, second] + others, is_before)
  } else if leads(rim, lines, first, second) {
    prove others.has(through[2])
    prove through.has(others[0])
    prove false
  }
}

proof fn none_is_later(rim: Rim, lines: [Line], first: Line, second: Line) {
  require is_drawing(rim, lines), lines.has(first), lines.has(second)
  require is_before(first, second), first.crosses(second)

  spec crossing = lines.filter(line => line.crosses(first))

  require not any third in crossing {
    third.from > second.from and are_concurrent(rim, first, second, third)
  }

  claim not leads(rim, lines, first, second)

  only_the_earliest(
    rim,
    lines,
    first,
    second,
    crossing.filter(third => are_concurrent(rim, first, second, third)),
  )
}

// What `meetings_of` has found, when its loops come to lines i and j.
spec fn has_found(rim: Rim, lines: [Line], found: [Meeting], i: Int, j: Int) -> Bool {
  opaque
  (every meeting in found { is_whole(rim, lines, meeting) }) and every p in 0..lines.size {
    every q in p + 1..lines.size {
      found.count(meeting => meeting.lines[0] == lines[p] and meeting.lines[1] == lines[q])
        == Int(leads(rim, lines, lines[p], lines[q]) and (p < i or (p == i and q < j)))
    }
  }
}

proof fn all_are_found(rim: Rim, lines: [Line], found: [Meeting]) {
  require is_drawing(rim, lines), has_found(rim, lines, found, lines.size, lines.size + 1)
  claim are_the_meetings(rim, lines, found)

  prove every a in lines {
    every b in lines {
      if a.crosses(b) { is_listed(lines_through(rim, lines, a, b), found) }
    }
  } by {
    if a.crosses(b) { each_is_found_once(rim, lines, found, a, b) }
  }
}

proof fn each_is_found_once(rim: Rim, lines: [Line], found: [Meeting], a: Line, b: Line) {
  require is_drawing(rim, lines), has_found(rim, lines, found, lines.size, lines.size + 1)
  require lines.has(a), lines.has(b), a.crosses(b)

  spec through = lines_through(rim, lines, a, b)
  claim is_listed(through, found)

  unfold has_found(rim, lines, found, lines.size, lines.size + 1)
  if through.size >= 3 {
    filter_in_order(lines, line => goes_through(rim, a, b, line))
    prove is_before(through[0], through[1])
    same_lines(rim, lines, a, b, through[0], through[1])
    p = lines.find(through[0]) else 0
    q = lines.find(through[1]) else 0
    prove p < q and lines[p] == through[0] and lines[q] == through[1]
    count_same(
      found,
      meeting => meeting.lines == through,
      meeting => meeting.lines[0] == lines[p] and meeting.lines[1] == lines[q],
    )
  }
}
