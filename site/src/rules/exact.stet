// Decides whether three lines pass through one point. It uses only whole numbers, so there's no
// tolerance for a near miss to slip through.
//
// Take the rim as the unit circle of complex numbers, so that notch k is w^k, where w is a turn of
// one notch. The line from a to b is then the points z with z + ab·conj(z) = a + b. Three such
// lines share a point when the determinant of their rows (1, a + b, ab) is zero. That determinant
// is a sum of twelve powers of w, and `is_zero` tells exactly when such a sum vanishes.
import ./ceva { are_concurrent, ceva, ceva_is_zero, coefficient, degree, sides }
import ./rim { Line, Rim }

part proofs/exact
part proofs/one_point
part proofs/powers
part proofs/sines

// These are all the primes that divide the size of any rim.
const primes = [2, 3, 5]

// Whether the three lines all go through one point inside the circle.
pub fn meet(rim: Rim, first: Line, second: Line, third: Line) -> Bool {
  claim if result {
    first.crosses(second) and second.crosses(third) and third.crosses(first)
  }

  claim result == are_concurrent(rim, first, second, third)

  if not (first.crosses(second) and second.crosses(third) and third.crosses(first)) { return false }
  proof stand_ins_tell(rim, first, second, third)
  if stand_in_determinant(rim, first, second, third) != 0 { return false }
  var determinant = List.filled(rim.notches, 0)
  add_cofactor(edit determinant, rim, first, second, third)
  add_cofactor(edit determinant, rim, second, third, first)
  add_cofactor(edit determinant, rim, third, first, second)
  proof meet_decides(rim, first, second, third, determinant)
  is_zero(rim, determinant)
}

// For each rim, whole numbers that obey the same equation as the powers of w. A sum of powers that
// vanishes does so with these in their place too, which rules out most lines in a few steps.
const stand_ins: List<List<i32>> = Rim.all.map(make_stand_ins)

// Any numbers would do to start from, but the less pattern they have, the more lines they rule out.
fn make_stand_ins(rim: Rim) -> List<i32> {
  once_round = times_kernel(rim, List.filled_by(rim.notches, k => k.pow(7) % 100_003))
  List.filled_by(90, k => i32(once_round[rim.wrap(k)]))
}

fn stand_in_determinant(rim: Rim, first: Line, second: Line, third: Line) -> Int {
  powers = stand_ins[Int(rim)]
  cofactor(powers, first, second, third)
    + cofactor(powers, second, third, first)
    + cofactor(powers, third, first, second)
}

fn cofactor(powers: [i32], line: Line, next: Line, last: Line) -> Int {
  (plus, minus) = (next.from + next.to, last.from + last.to)
  (Int(powers[line.from + plus]) + powers[line.to + plus])
    - (Int(powers[line.from + minus]) + powers[line.to + minus])
}

// Adds (a + b)(cd - ef), for the lines ab, cd and ef. Item k of `sum` counts the copies of w^k.
fn add_cofactor(edit sum: [Int], rim: Rim, line: Line, next: Line, last: Line) {
  require sum.size == rim.notches
  claim every k in 0..rim.notches {
    sum[k] == old sum[k] + added(rim, line.from, next, last, k) + added(rim, line.to, next, last, k)
  }

  for i, end in [line.from, line.to] {
    invariant every k in 0..rim.notches {
      sum[k] == old sum[k] + [line.from, line.to][..i].sum(done => added(rim, done, next, last, k))
    }

    sum[rim.wrap(end + next.from + next.to)] += 1
    sum[rim.wrap(end + last.from + last.to)] -= 1
  }
}

// Read the sum as a polynomial on a rim of n notches. It vanishes at w only if it vanishes at every
// primitive nth root of unity. The product of 1 - x^(n/p), over the primes p that divide n,
// vanishes at just the other nth roots. So the sum is zero exactly when multiplying by that product
// leaves nothing, with powers counted round the rim.
fn is_zero(rim: Rim, take sum: List<Int>) -> Bool {
  require sum.size == rim.notches
  claim result == every k in 0..rim.notches { multiplied(rim, sum, 3, k) == 0 }

  times_kernel(rim, sum).all(copies => copies == 0)
}

// The kernel is that product.
fn times_kernel(rim: Rim, take sum: List<Int>) -> List<Int> {
  require sum.size == rim.notches
  claim result.size == rim.notches
  claim every k in 0..rim.notches { result[k] == multiplied(rim, sum, 3, k) }

  var product = sum
  for done, prime in primes {
    invariant product.size == rim.notches
    invariant every k in 0..rim.notches { product[k] == multiplied(rim, old sum, done, k) }

    if rim.notches % prime != 0 { continue }
    turn = rim.notches / prime
    prove every k in 0..rim.notches {
      product[rim.wrap(k - turn)] == multiplied(rim, old sum, done, k - turn)
    } by {
      multiplied_repeats(rim, old sum, done, rim.wrap(k - turn), k - turn)
    }

    product = List.filled_by(rim.notches, k => product[k] - product[rim.wrap(k - turn)])
  }

  product
}
