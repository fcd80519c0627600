import math { tau }

// The three long diagonals of six pegs, which are given in clockwise order.
fn diagonals_meet(rim: Rim, pegs: [Int]) -> Bool {
  lines = [0, 1, 2].map(i => Line { from: pegs[i], to: pegs[i + 3] })
  meet(rim, lines[0], lines[1], lines[2])
}

// By Ceva's theorem, the diagonals meet when the two sets of alternate sides have equal products.
// This is how far apart those are, by a method that shares nothing with `meet`.
fn ceva_gap(rim: Rim, pegs: [Int]) -> F64 {
  sides = [0, 1, 2, 3, 4, 5].map(i => {
    (F64(pegs[(i + 1) % 6] - pegs[i]) * tau / F64(2 * rim.notches)).sin().abs()
  })

  (sides[0] * sides[2] * sides[4] - sides[1] * sides[3] * sides[5]).abs()
}

// Every way to choose `count` notches below `limit`, in rising order.
fn choices(count: Int, limit: Int) -> List<List<Int>> {
  var found: List<List<Int>> = [[]]
  for _ in 0..count {
    var longer = List<List<Int>>()
    for start in found {
      for notch in (start.last() else -1) + 1..limit { longer.push(start + [notch]) }
    }

    found = longer
  }

  found
}

test diagonals_meet {
  :twelve, [0, 2, 4, 6, 8, 10]          => true  // Three diameters.
  :twelve, [0, 1, 4, 6, 8, 11]          => true  // A line and its mirror image cross on the mirror.
  :twelve, [0, 1, 4, 6, 8, 10]          => false
  :thirty, [0, 4, 6, 8, 14, 24]         => false  // These miss by a 450th of the circle's width.
  :twenty_four, [0, 10, 16, 19, 21, 22] => false
}

test "lines that share a peg don't meet inside the circle" {
  fan = [3, 6, 9].map(to => Line { from: 0, to })
  expect not meet(:twelve, fan[0], fan[1], fan[2])
}

test "the primes account for the size of every rim" {
  var rest = each(Rim.all).notches
  for prime in primes {
    while rest % prime == 0 { rest /= prime }
  }

  expect rest == 1
}

test "every three crossing lines on every rim agree with Ceva's theorem" {
  set_time_limit(2m)
  rim = each(Rim.all)
  for pegs in choices(6, rim.notches) {
    gap = ceva_gap(rim, pegs)

    // No gap falls between the two limits, so rounding can't have decided any case.
    if diagonals_meet(rim, pegs) { expect gap < 1e-14 } else { expect gap > 1e-5 }
  }
}

// A poor choice of numbers would change no count, but would make hints slow.
test "the stand-ins rule out all the crossing lines that don't meet" {
  set_time_limit(2m)
  rim = each(Rim.all)
  for pegs in choices(6, rim.notches) {
    lines = [0, 1, 2].map(i => Line { from: pegs[i], to: pegs[i + 3] })
    expect (stand_in_determinant(rim, lines[0], lines[1], lines[2]) == 0)
      == diagonals_meet(rim, pegs)
  }
}
