// Proves that `lines_between` joins each pair of pegs once, and how many of those lines cross.
part of pieces

spec fn is_clockwise(notches: [Int]) -> Bool {
  (every notch in notches { 0 <= notch < 30 }) and every later in 0..notches.size {
    every earlier in 0..later { notches[earlier] < notches[later] }
  }
}

spec fn is_before(line: Line, other: Line) -> Bool {
  line.from < other.from or (line.from == other.from and line.to < other.to)
}

spec fn is_in_order(lines: [Line]) -> Bool {
  every later in 0..lines.size {
    every earlier in 0..later { is_before(lines[earlier], lines[later]) }
  }
}

// Adds up a weight for each two lines, with the earlier one first.
spec fn sum_pairs(lines: [Line], weight: fn(Line, Line) -> Int) -> Int {
  last = lines.last() else return 0
  drawn = lines[..lines.size - 1]
  sum_pairs(drawn, weight) + drawn.sum(line => weight(line, last))
}

spec fn count_crossings(lines: [Line]) -> Int { sum_pairs(lines, (a, b) => Int(a.crosses(b))) }

// The lines that have been made when the loops come to the one from peg i to peg j.
spec fn joined(pegs: [Int], i: Int, j: Int) -> [Line] {
  require is_clockwise(pegs), 0 <= i <= pegs.size, i < j <= max(pegs.size, i + 1)
  decreases (i, j)

  if j > i + 1 {
    return joined(pegs, i, j - 1) + [Line { from: pegs[i], to: pegs[j - 1] }]
  }

  if i > 0 { joined(pegs, i - 1, pegs.size) } else { [] }
}

proof fn joined_has(pegs: [Int], i: Int, j: Int, line: Line) {
  require is_clockwise(pegs), 0 <= i <= pegs.size, i < j <= max(pegs.size, i + 1)
  claim joined(pegs, i, j).count_of(line) == Int(
    (pegs[..i].has(line.from) and pegs.has(line.to))
      or (i < pegs.size and line.from == pegs[i] and pegs[..j].has(line.to))
  )
  decreases (i, j)

  if j > i + 1 {
    joined_has(pegs, i, j - 1, line)
  } else if i > 0 {
    joined_has(pegs, i - 1, pegs.size, line)
  }
}

proof fn joined_in_order(pegs: [Int], i: Int, j: Int) {
  require is_clockwise(pegs), 0 <= i <= pegs.size, i < j <= max(pegs.size, i + 1)
  claim is_in_order(joined(pegs, i, j))
  claim every line in joined(pegs, i, j) {
    i == pegs.size or line.from < pegs[i] or (line.from == pegs[i] and line.to <= pegs[j - 1])
  }

  decreases (i, j)

  if j > i + 1 {
    joined_in_order(pegs, i, j - 1)
  } else if i > 0 {
    joined_in_order(pegs, i - 1, pegs.size)
  }
}

// A line that's still to come crosses those from an earlier peg to a peg between its ends.
proof fn joined_crosses(pegs: [Int], i: Int, j: Int, p: Int, q: Int) {
  require is_clockwise(pegs), 0 <= i < j <= pegs.size, i <= p < q < pegs.size
  claim joined(pegs, i, j).sum(line => Int(line.crosses(Line { from: pegs[p], to: pegs[q] })))
    == i * (q - p - 1) + if p > i { max(min(j, q) - p - 1, 0) } else { 0 }
  decreases (i, j)

  if j > i + 1 {
    joined_crosses(pegs, i, j - 1, p, q)
  } else if i > 0 {
    joined_crosses(pegs, i - 1, pegs.size, p, q)
  }
}

// Any four pegs make a crossing, which is there once the second of them has had its turn.
proof fn joined_counts(pegs: [Int], i: Int, j: Int) {
  require is_clockwise(pegs), 0 <= i <= pegs.size, i < j <= max(pegs.size, i + 1)

  spec n = pegs.size
  spec left = n - i
  spec row = j - i - 1
  claim 2 * joined(pegs, i, j).size == n * (n - 1) - left * (left - 1) + 2 * row
  claim 24 * count_crossings(joined(pegs, i, j))
    == n * (n - 1) * (n - 2) * (n - 3)
      - left * (left - 1) * (left - 2) * (left - 3 + 4 * i)
      + 12 * i * row * (row - 1)

  decreases (i, j)

  if j > i + 1 {
    joined_counts(pegs, i, j - 1)
    joined_crosses(pegs, i, j - 1, i, j - 1)
  } else if i > 0 {
    joined_counts(pegs, i - 1, n)
  }
}

proof fn all_joined(pegs: [Int], lines: [Line]) {
  require is_clockwise(pegs), lines == joined(pegs, pegs.size, pegs.size + 1)
  claim every line: Line {
    lines.count_of(line) == Int(pegs.has(line.from) and pegs.has(line.to))
  }

  claim is_in_order(lines)

  spec n = pegs.size
  claim 2 * lines.size == n * (n - 1),
    24 * count_crossings(lines) == n * (n - 1) * (n - 2) * (n - 3)

  prove every line: Line {
    lines.count_of(line) == Int(pegs.has(line.from) and pegs.has(line.to))
  } by {
    joined_has(pegs, n, n + 1, line)
  }

  joined_in_order(pegs, n, n + 1)
  joined_counts(pegs, n, n + 1)
}
