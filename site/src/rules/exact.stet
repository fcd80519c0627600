// Decides whether three lines pass through one point. It uses only whole numbers, so there's no
// tolerance for a near miss to slip through.
//
// Take the rim as the unit circle of complex numbers, so that notch k is w^k, where w is a turn of
// one notch. The line from a to b is then the points z with z + ab·conj(z) = a + b. Three such
// lines share a point when the determinant of their rows (1, a + b, ab) is zero. That determinant
// is a sum of twelve powers of w, and `is_zero` tells exactly when such a sum vanishes.
import ./rim { Line, Rim }

// These are all the primes that divide the size of any rim.
const primes = [2, 3, 5]

// Whether the three lines all go through one point inside the circle.
pub fn meet(rim: Rim, first: Line, second: Line, third: Line) -> Bool {
  claim if result {
    first.crosses(second) and second.crosses(third) and third.crosses(first)
  }

  if not (first.crosses(second) and second.crosses(third) and third.crosses(first)) { return false }
  var determinant = List.filled(rim.notches, 0)
  add_cofactor(edit determinant, rim, first, second, third)
  add_cofactor(edit determinant, rim, second, third, first)
  add_cofactor(edit determinant, rim, third, first, second)
  is_zero(rim, determinant)
}

// Adds (a + b)(cd - ef), for the lines ab, cd and ef. Item k of `sum` counts the copies of w^k.
fn add_cofactor(edit sum: [Int], rim: Rim, line: Line, next: Line, last: Line) {
  for end in [line.from, line.to] {
    sum[rim.wrap(end + next.from + next.to)] += 1
    sum[rim.wrap(end + last.from + last.to)] -= 1
  }
}

// Read the sum as a polynomial on a rim of n notches. It vanishes at w only if it vanishes at every
// primitive nth root of unity. The product of 1 - x^(n/p), over the primes p that divide n,
// vanishes at just the other nth roots. So the sum is zero exactly when multiplying by that product
// leaves nothing, with powers counted round the rim.
fn is_zero(rim: Rim, take sum: List<Int>) -> Bool {
  var product = sum
  for prime in primes {
    if rim.notches % prime != 0 { continue }
    turn = rim.notches / prime
    product = List.filled_by(rim.notches, k => product[k] - product[rim.wrap(k - turn)])
  }

  product.all(copies => copies == 0)
}
