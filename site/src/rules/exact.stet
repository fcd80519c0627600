// Decides whether three lines pass through one point. It uses only whole numbers, so there's no
// tolerance for a near miss to slip through.
//
// Take the rim as the unit circle of complex numbers, so that notch k is w^k, where w is a turn of
// one notch. The line from a to b is then the points z with z + ab·conj(z) = a + b. Three such
// lines share a point when the determinant of their rows (1, a + b, ab) is zero. That determinant
// is a sum of twelve powers of w, and `is_zero` tells exactly when such a sum vanishes.
import ./ceva { are_concurrent, ceva, ceva_is_zero, coefficient, degree, sides }
import ./rim { Line, Rim }

part proofs/exact
part proofs/one_point
part proofs/powers
part proofs/sines

// These are all the primes that divide the size of any rim.
const primes = [2, 3, 5]

// Whether the three lines all go through one point inside the circle.
pub fn meet(rim: Rim, first: Line, second: Line, third: Line) -> Bool {
  claim if result {
    first.crosses(second) and second.crosses(third) and third.crosses(first)
  }

  claim result == are_concurrent(rim, first, second, third)

  if not (first.crosses(second) and second.crosses(third) and third.crosses(first)) { return false }
  var determinant = List.filled(rim.notches, 0)
  add_cofactor(edit determinant, rim, first, second, third)
  add_cofactor(edit determinant, rim, second, third, first)
  add_cofactor(edit determinant, rim, third, first, second)
  proof meet_decides(rim, first, second, third, determinant)
  is_zero(rim, determinant)
}

// Adds (a + b)(cd - ef), for the lines ab, cd and ef. Item k of `sum` counts the copies of w^k.
fn add_cofactor(edit sum: [Int], rim: Rim, line: Line, next: Line, last: Line) {
  require sum.size == rim.notches
  claim every k in 0..rim.notches {
    sum[k] == old sum[k] + added(rim, line.from, next, last, k) + added(rim, line.to, next, last, k)
  }

  for i, end in [line.from, line.to] {
    invariant every k in 0..rim.notches {
      sum[k] == old sum[k] + [line.from, line.to][..i].sum(done => added(rim, done, next, last, k))
    }

    sum[rim.wrap(end + next.from + next.to)] += 1
    sum[rim.wrap(end + last.from + last.to)] -= 1
  }
}

// Read the sum as a polynomial on a rim of n notches. It vanishes at w only if it vanishes at every
// primitive nth root of unity. The product of 1 - x^(n/p), over the primes p that divide n,
// vanishes at just the other nth roots. So the sum is zero exactly when multiplying by that product
// leaves nothing, with powers counted round the rim.
fn is_zero(rim: Rim, take sum: List<Int>) -> Bool {
  require sum.size == rim.notches
  claim result == every k in 0..rim.notches { multiplied(rim, sum, 3, k) == 0 }

  var product = sum
  for done, prime in primes {
    invariant product.size == rim.notches
    invariant every k in 0..rim.notches { product[k] == multiplied(rim, old sum, done, k) }

    if rim.notches % prime != 0 { continue }
    turn = rim.notches / prime
    prove every k in 0..rim.notches {
      product[rim.wrap(k - turn)] == multiplied(rim, old sum, done, k - turn)
    } by {
      multiplied_repeats(rim, old sum, done, rim.wrap(k - turn), k - turn)
    }

    product = List.filled_by(rim.notches, k => product[k] - product[rim.wrap(k - turn)])
  }

  product.all(copies => copies == 0)
}
