// Proves that `meet` decides Ceva's condition.
//
// `is_zero` multiplies the determinant by a fixed polynomial, the kernel. Each coefficient that's
// left over is a combination of the coefficients that ceva.stet asks about, and those combinations
// are independent, so one set is all zero just when the other is.
part of exact

proof fn meet_decides(rim: Rim, first: Line, second: Line, third: Line, determinant: [Int]) {
  require determinant.size == rim.notches
  require every k in 0..rim.notches {
    determinant[k] == ceva(first, second, third, e => spike(rim, k - e))
  }

  claim ceva_is_zero(rim, first, second, third)
    == every k in 0..rim.notches { multiplied(rim, determinant, 3, k) == 0 }

  prove every k in 0..rim.notches {
    multiplied(rim, determinant, 3, k) == leftover(rim, first, second, third, k)
  } by {
    multiplied_ceva(rim, first, second, third, determinant, 3, k)
    prove every e in 0..90 { kernel(rim, k - e) == multiplied(rim, [1], 3, k - e) } by {
      kernel_is_the_product(rim, k - e)
    }
  }

  leftover_tells(rim, first, second, third)
}

// What the code works out

spec fn spike(rim: Rim, k: Int) -> Int { Int(k.floor_mod(rim.notches) == 0) }

// What one end of a line adds to item k, in `add_cofactor`.
spec fn added(rim: Rim, end: Int, next: Line, last: Line, k: Int) -> Int {
  claim if 0 <= k < rim.notches {
    result
      == Int(k == (end + next.from + next.to).floor_mod(rim.notches))
        - Int(k == (end + last.from + last.to).floor_mod(rim.notches))
  } by {
    cases rim
  }

  spike(rim, k - (end + next.from + next.to)) - spike(rim, k - (end + last.from + last.to))
}

// Item k of the product in `is_zero`, once it has been through `done` of the primes.
spec fn multiplied(rim: Rim, sum: [Int], done: Int, k: Int) -> Int {
  require 0 <= done <= primes.size

  if done == 0 { return sum.get(k.floor_mod(rim.notches)) else 0 }
  prime = primes[done - 1]
  if rim.notches % prime != 0 { return multiplied(rim, sum, done - 1, k) }
  multiplied(rim, sum, done - 1, k) - multiplied(rim, sum, done - 1, k - rim.notches / prime)
}

proof fn multiplied_repeats(rim: Rim, sum: [Int], done: Int, k: Int, j: Int) {
  require 0 <= done <= primes.size, (k - j).floor_mod(rim.notches) == 0
  claim multiplied(rim, sum, done, k) == multiplied(rim, sum, done, j)

  if done > 0 {
    turn = rim.notches / primes[done - 1]
    multiplied_repeats(rim, sum, done - 1, k, j)
    multiplied_repeats(rim, sum, done - 1, k - turn, j - turn)
  }
}

// Multiplying the whole determinant is the same as multiplying each of its terms.
proof fn multiplied_ceva(
  rim: Rim,
  first: Line,
  second: Line,
  third: Line,
  sum: [Int],
  done: Int,
  k: Int,
) {
  require 0 <= done <= primes.size, sum.size == rim.notches
  require every j in 0..rim.notches { sum[j] == ceva(first, second, third, e => spike(rim, j - e)) }
  claim multiplied(rim, sum, done, k)
    == ceva(first, second, third, e => multiplied(rim, [1], done, k - e))

  if done > 0 {
    multiplied_ceva(rim, first, second, third, sum, done - 1, k)
    multiplied_ceva(rim, first, second, third, sum, done - 1, k - rim.notches / primes[done - 1])
  } else {
    at = k.floor_mod(rim.notches)
    ceva_same(first, second, third, e => spike(rim, at - e), e => multiplied(rim, [1], 0, k - e))
  }
}

// The coefficient of x^k in the product that `is_zero` multiplies by.
spec fn kernel(rim: Rim, k: Int) -> Int {
  at = k.floor_mod(rim.notches)
  match rim {
    :twelve => Int(at is 0 | 10) - Int(at is 4 | 6)
    :eighteen => Int(at is 0 | 15) - Int(at is 6 | 9)
    :twenty_four => Int(at is 0 | 20) - Int(at is 8 | 12)
    :thirty => Int(at is 0 | 16 | 21 | 25) - Int(at is 1 | 6 | 10 | 15)
  }
}

proof fn kernel_is_the_product(rim: Rim, k: Int) {
  claim kernel(rim, k) == multiplied(rim, [1], 3, k)
}

// The coefficient of x^k in Ceva's sum times the kernel.
spec fn leftover(rim: Rim, first: Line, second: Line, third: Line, k: Int) -> Int {
  ceva(first, second, third, e => kernel(rim, k - e))
}

// Why that decides Ceva's condition

proof fn leftover_tells(rim: Rim, first: Line, second: Line, third: Line) {
  claim ceva_is_zero(rim, first, second, third)
    == every k in 0..rim.notches { leftover(rim, first, second, third, k) == 0 }

  prove every k in 0..rim.notches {
    leftover(rim, first, second, third, k) == combine(
      place => ceva(first, second, third, e => coefficient(rim, e, place)),
      e => kernel(rim, k - e),
    )
  } by {
    kernel_obeys(rim, k)
    expand_ceva(rim, first, second, third, e => kernel(rim, k - e))
  }

  prove every place in degree(rim)..8 {
    ceva(first, second, third, e => coefficient(rim, e, place)) == 0
  } by {
    prove every e in 0..90 { coefficient(rim, e, place) == 0 }
  }

  if every k in 0..rim.notches { leftover(rim, first, second, third, k) == 0 } {
    independent(rim, place => ceva(first, second, third, e => coefficient(rim, e, place)))
  }
}

proof fn independent(rim: Rim, weight: fn(Int) -> Int) {
  require every place in degree(rim)..8 { weight(place) == 0 }
  require every k in 0..8 { combine(weight, e => kernel(rim, k - e)) == 0 }
  claim every place in 0..8 { weight(place) == 0 } by { cases rim }
}

proof fn kernel_obeys(rim: Rim, k: Int) {
  claim obeys(rim, e => kernel(rim, k - e))

  prove every e in degree(rim)..90 {
    kernel(rim, k - e) == lowered(rim, e, j => kernel(rim, k - j))
  } by {
    kernel_step(rim, k - e)
  }
}

proof fn kernel_step(rim: Rim, k: Int) {
  claim kernel(rim, k) == lowered(rim, 0, j => kernel(rim, k - j))
}
