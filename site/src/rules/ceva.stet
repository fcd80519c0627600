// What it means for three lines to meet. Nothing here runs. It's the standard that exact.stet is
// proved against, and it shares none of that file's arithmetic.
//
// Notch k is the complex number w^k, where w is a turn of one notch. By Ceva's theorem, the lines
// ad, be and cf have a point in common just when (a - b)(c - d)(e - f) + (b - c)(d - e)(f - a) is
// zero. A sum of powers of w can be written in just one way with the powers that are below the
// degree of w's cyclotomic polynomial, so it's zero just when all those coefficients are.
import ./rim { Line, Rim }

// Whether the three lines all go through one point inside the circle.
pub spec fn are_concurrent(rim: Rim, first: Line, second: Line, third: Line) -> Bool {
  first.crosses(second)
    and second.crosses(third)
    and third.crosses(first)
    and ceva_is_zero(rim, first, second, third)
}

pub spec fn ceva_is_zero(rim: Rim, first: Line, second: Line, third: Line) -> Bool {
  opaque
  every place in 0..8 {
    ceva(first, second, third, k => coefficient(rim, k, place)) == 0
  }
}

// Ceva's sum, with `power(k)` for w^k.
pub spec fn ceva(first: Line, second: Line, third: Line, power: fn(Int) -> Int) -> Int {
  (a, b, c, d, e, f) = (first.from, second.from, third.from, first.to, second.to, third.to)
  sides(a, b, c, d, e, f, power) + sides(b, c, d, e, f, a, power)
}

// (w^a - w^b)(w^c - w^d)(w^e - w^f), multiplied out.
pub spec fn sides(a: Int, b: Int, c: Int, d: Int, e: Int, f: Int, power: fn(Int) -> Int) -> Int {
  (power(a + c + e) - power(a + c + f) - power(a + d + e) + power(a + d + f))
    - (power(b + c + e) - power(b + c + f) - power(b + d + e) + power(b + d + f))
}

// The degree of w's cyclotomic polynomial.
pub spec fn degree(rim: Rim) -> Int {
  match rim {
    :twelve => 4
    :eighteen => 6
    :twenty_four | :thirty => 8
  }
}

// How many copies of w^place there are in w^k, once it's written with low powers.
pub spec fn coefficient(rim: Rim, k: Int, place: Int) -> Int {
  if k < degree(rim) {
    return if k == place { 1 } else { 0 }
  }

  match rim {
    // w^4 = w^2 - 1
    :twelve => coefficient(rim, k - 2, place) - coefficient(rim, k - 4, place)
    // w^6 = w^3 - 1
    :eighteen => coefficient(rim, k - 3, place) - coefficient(rim, k - 6, place)
    // w^8 = w^4 - 1
    :twenty_four => coefficient(rim, k - 4, place) - coefficient(rim, k - 8, place)
    // w^8 = w^5 + w^4 + w^3 - w^7 - w - 1
    :thirty => coefficient(rim, k - 3, place)
      + coefficient(rim, k - 4, place)
      + coefficient(rim, k - 5, place)
      - coefficient(rim, k - 1, place)
      - coefficient(rim, k - 7, place)
      - coefficient(rim, k - 8, place)
  }
}
