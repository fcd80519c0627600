// Ceva's sum isn't zero for two lines that don't cross and a third that crosses both. Its two terms
// are then products of sines that have the same sign. Whole numbers stand in for the sines.
part of exact

// This is about the sine of k half notches, at a scale where the rounded values obey w's equation.
spec fn sine(rim: Rim, k: Int) -> Int {
  opaque
  quarter: [Int] = match rim {
    :twelve => [0, 3, 5, 7, 9, 10, 10]
    :eighteen => [0, 4, 8, 11, 14, 17, 19, 21, 22, 22]
    :twenty_four => [0, 9, 17, 25, 33, 40, 47, 52, 57, 61, 64, 65, 66]
    :thirty => [0, 11, 22, 32, 42, 52, 61, 70, 77, 84, 90, 95, 99, 102, 103, 104]
  }

  n = rim.notches
  at = k.floor_mod(2 * n)
  if at < n { quarter[min(at, n - at)] } else { -quarter[min(at - n, 2 * n - at)] }
}

proof fn sine_symmetries(rim: Rim, k: Int) {
  claim sine(rim, -k) == -sine(rim, k), sine(rim, k + rim.notches) == -sine(rim, k) by { cases rim }
}

proof fn sine_step(rim: Rim, k: Int) {
  claim sine(rim, k) == lowered(rim, 0, j => sine(rim, k + 2 * j)) by {
    cases rim, k.floor_mod(2 * rim.notches)
  }
}

proof fn sine_bulges(rim: Rim, k: Int) {
  require 0 < k < rim.notches
  claim 2 * sine(rim, k) > sine(rim, k - 2) + sine(rim, k + 2) by { cases rim, k }
}

// For real sines, this is 4 sin x sin y sin z.
spec fn triple(x: Int, y: Int, z: Int, sin: fn(Int) -> Int) -> Int {
  sin(x + y - z) + sin(y + z - x) + sin(z + x - y) - sin(x + y + z)
}

// All that the proof needs of a sine whose first arch is n wide.
spec fn is_like_sine(n: Int, sin: fn(Int) -> Int) -> Bool {
  (every k in -100..100 { sin(-k) == -sin(k) and sin(k + n) == -sin(k) })
    and every k in 1..n { 2 * sin(k) > sin(k - 2) + sin(k + 2) }
}

proof fn single_is_positive(n: Int, y: Int, z: Int, sin: fn(Int) -> Int) {
  require is_like_sine(n, sin), n <= 30, 0 < y < n, 0 < z < n
  claim triple(1, y, z, sin) > 0
  decreases y + z

  if y + z > n {
    single_is_positive(n, n - y, n - z, sin)
  } else if y > 1 and z > 1 {
    single_is_positive(n, y - 1, z - 1, sin)
  }
}

// triple(x, y, z) is triple(x - 1, y - 1, z) + triple(1, x + y - 1, z).
proof fn triple_is_positive(n: Int, x: Int, y: Int, z: Int, sin: fn(Int) -> Int) {
  require is_like_sine(n, sin), n <= 30, 0 < x < n, 0 < y < n, 0 < z < n
  claim triple(x, y, z, sin) > 0
  decreases x + y

  if x + y > n {
    triple_is_positive(n, n - x, n - y, z, sin)
  } else {
    single_is_positive(n, x + y - 1, z, sin)
    if x > 1 and y > 1 { triple_is_positive(n, x - 1, y - 1, z, sin) }
  }
}

spec fn sign(x: Int) -> Int { Int(x > 0) - Int(x < 0) }

proof fn triple_has_the_sign(n: Int, x: Int, y: Int, z: Int, sin: fn(Int) -> Int) {
  require is_like_sine(n, sin), n <= 30, x.abs() < n, y.abs() < n, z.abs() < n
  claim sign(triple(x, y, z, sin)) == sign(x) * sign(y) * sign(z)

  if x != 0 and y != 0 and z != 0 { triple_is_positive(n, x.abs(), y.abs(), z.abs(), sin) }
}

proof fn sides_are_a_triple(
  n: Int,
  a: Int,
  b: Int,
  c: Int,
  d: Int,
  e: Int,
  f: Int,
  total: Int,
  sin: fn(Int) -> Int,
) {
  require is_like_sine(n, sin), n <= 30, total == a + b + c + d + e + f
  require 0 <= a < n, 0 <= b < n, 0 <= c < n, 0 <= d < n, 0 <= e < n, 0 <= f < n
  claim sign(sides(a, b, c, d, e, f, k => sin(2 * k - total)))
    == -sign(a - b) * sign(c - d) * sign(e - f)

  // Each factor is the sine of half the arc between its two notches.
  prove sides(a, b, c, d, e, f, k => sin(2 * k - total)) == -2 * triple(a - b, c - d, e - f, sin)

  triple_has_the_sign(n, a - b, c - d, e - f, sin)
}

proof fn apart_sum_is_not_zero(
  n: Int,
  first: Line,
  second: Line,
  third: Line,
  total: Int,
  sin: fn(Int) -> Int,
) {
  require is_like_sine(n, sin), n <= 30, first.to < n, second.to < n, third.to < n
  require total == ends(first) + ends(second) + ends(third)
  require first.crosses(second), first.crosses(third), second != third, not second.crosses(third)
  claim ceva(first, second, third, k => sin(2 * k - total)) != 0

  // Swapping a line's ends doesn't change the sum, so b and c can be the ends between a and d.
  (a, d) = (first.from, first.to)
  (b, e) = if a < second.from { (second.from, second.to) } else { (second.to, second.from) }
  (c, f) = if a < third.from { (third.from, third.to) } else { (third.to, third.from) }

  sides_are_a_triple(n, a, b, c, d, e, f, total, sin)
  sides_are_a_triple(n, b, c, d, e, f, a, total, sin)
}

proof fn apart_lines_never_meet(rim: Rim, first: Line, second: Line, third: Line) {
  require rim.has(first.to), rim.has(second.to), rim.has(third.to)
  require first.crosses(second), first.crosses(third), second != third, not second.crosses(third)
  claim not ceva_is_zero(rim, first, second, third)

  total = ends(first) + ends(second) + ends(third)
  prove every k in -100..100 {
    sine(rim, -k) == -sine(rim, k) and sine(rim, k + rim.notches) == -sine(rim, k)
  } by {
    sine_symmetries(rim, k)
  }

  prove every k in 1..rim.notches { 2 * sine(rim, k) > sine(rim, k - 2) + sine(rim, k + 2) } by {
    sine_bulges(rim, k)
  }

  prove every k in degree(rim)..90 {
    sine(rim, 2 * k - total) == lowered(rim, k, j => sine(rim, 2 * j - total))
  } by {
    sine_step(rim, 2 * k - total)
  }

  expand_ceva(rim, first, second, third, k => sine(rim, 2 * k - total))
  apart_sum_is_not_zero(rim.notches, first, second, third, total, k => sine(rim, k))
}
