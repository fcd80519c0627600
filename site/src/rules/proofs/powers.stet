// Any numbers that obey w's equation can stand in for its powers in Ceva's sum. The result is a
// combination of the sum's own coefficients, so it's zero whenever they are.
part of exact

// What w's equation makes of `power(k)`.
spec fn lowered(rim: Rim, k: Int, power: fn(Int) -> Int) -> Int {
  match rim {
    :twelve => power(k - 2) - power(k - 4)
    :eighteen => power(k - 3) - power(k - 6)
    :twenty_four => power(k - 4) - power(k - 8)
    :thirty =>
      power(k - 3) + power(k - 4) + power(k - 5) - power(k - 1) - power(k - 7) - power(k - 8)
  }
}

// A power in Ceva's sum adds up three notches, so it's below 90.
spec fn obeys(rim: Rim, power: fn(Int) -> Int) -> Bool {
  every k in degree(rim)..90 { power(k) == lowered(rim, k, power) }
}

spec fn combine(weight: fn(Int) -> Int, power: fn(Int) -> Int) -> Int {
  (weight(0) * power(0) + weight(1) * power(1) + weight(2) * power(2) + weight(3) * power(3))
    + (weight(4) * power(4) + weight(5) * power(5) + weight(6) * power(6) + weight(7) * power(7))
}

proof fn stand_ins_tell(rim: Rim, first: Line, second: Line, third: Line) {
  claim if ceva_is_zero(rim, first, second, third) {
    ceva(first, second, third, k => stand_in(rim, k)) == 0
  }

  stand_ins_obey(rim)
  expand_ceva(rim, first, second, third, k => stand_in(rim, k))
}

spec fn stand_in(rim: Rim, k: Int) -> Int { stand_ins[Int(rim)].get(k) else 0 }

proof fn stand_ins_obey(rim: Rim) { claim obeys(rim, k => stand_in(rim, k)) }

proof fn expand_ceva(rim: Rim, first: Line, second: Line, third: Line, power: fn(Int) -> Int) {
  require obeys(rim, power)
  claim ceva(first, second, third, power)
    == combine(place => ceva(first, second, third, k => coefficient(rim, k, place)), power)

  prove every k in 0..90 {
    power(k) == combine(place => coefficient(rim, k, place), power)
  } by {
    expand(rim, k, power)
    unfold expanded(rim, k, power)
  }

  ceva_same(first, second, third, power, k => combine(place => coefficient(rim, k, place), power))
  ceva_is_linear(first, second, third, (k, place) => coefficient(rim, k, place), power)
}

spec fn expanded(rim: Rim, k: Int, power: fn(Int) -> Int) -> Int {
  opaque
  combine(place => coefficient(rim, k, place), power)
}

proof fn expand(rim: Rim, k: Int, power: fn(Int) -> Int) {
  require 0 <= k < 90, obeys(rim, power)
  claim power(k) == expanded(rim, k, power)
  decreases k

  if k >= degree(rim) {
    prove every j in k - degree(rim)..k { power(j) == expanded(rim, j, power) } by {
      expand(rim, j, power)
    }

    expanded_obeys(rim, k, power)
  }
}

proof fn expanded_obeys(rim: Rim, k: Int, power: fn(Int) -> Int) {
  require k >= degree(rim)
  claim expanded(rim, k, power) == lowered(rim, k, j => expanded(rim, j, power)) by { cases rim }
}

proof fn ceva_is_linear(
  first: Line,
  second: Line,
  third: Line,
  weight: fn(Int, Int) -> Int,
  power: fn(Int) -> Int,
) {
  claim ceva(first, second, third, k => combine(place => weight(k, place), power))
    == combine(place => ceva(first, second, third, k => weight(k, place)), power)
}

proof fn ceva_same(
  first: Line,
  second: Line,
  third: Line,
  one: fn(Int) -> Int,
  other: fn(Int) -> Int,
) {
  require every k in 0..90 { one(k) == other(k) }
  claim ceva(first, second, third, one) == ceva(first, second, third, other)
}
