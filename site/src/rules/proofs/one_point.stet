// Lines that meet behave as if they went through a point. That's plain from the geometry, but the
// proof of the count has only Ceva's sum to go on.
part of exact

pub proof fn meeting_is_mutual(rim: Rim, first: Line, second: Line, third: Line) {
  claim are_concurrent(rim, first, second, third) == are_concurrent(rim, second, first, third)
  claim are_concurrent(rim, first, second, third) == are_concurrent(rim, first, third, second)
}

// Two lines that both go through the crossing of `first` and `second` meet each other there.
pub proof fn meet_at_one_point(rim: Rim, first: Line, second: Line, third: Line, fourth: Line) {
  require every line in [first, second, third, fourth] { rim.has(line.to) }
  require are_concurrent(rim, first, second, third), are_concurrent(rim, first, second, fourth)
  require third != fourth
  claim are_concurrent(rim, first, third, fourth)

  ceva_carries_over(rim, first, second, third, fourth)
  if not third.crosses(fourth) { apart_lines_never_meet(rim, first, third, fourth) }
}

spec fn ends(line: Line) -> Int { line.from + line.to }

// The third sum is a combination of the other two, once it's multiplied by 1 - w^turn.
proof fn ceva_carries_over(rim: Rim, first: Line, second: Line, third: Line, fourth: Line) {
  require first.crosses(second), rim.has(first.to), rim.has(second.to)
  require ceva_is_zero(rim, first, second, third), ceva_is_zero(rim, first, second, fourth)
  claim ceva_is_zero(rim, first, third, fourth)

  turn = (ends(first) - ends(second)).floor_mod(rim.notches)
  prove turn > 0
  prove every k in 0..rim.notches {
    leftover(rim, first, third, fourth, k)
      == leftover(rim, first, third, fourth, (k + turn).floor_mod(rim.notches))
  } by {
    leftover_turns(rim, first, second, third, fourth, k)
    leftover_repeats(
      rim,
      first,
      third,
      fourth,
      k + ends(first) - ends(second),
      (k + turn).floor_mod(rim.notches),
    )
  }

  prove every k in 0..rim.notches {
    polygons_cancel(rim, k, j => leftover(rim, first, third, fourth, j))
  } by {
    leftover_polygons(rim, first, third, fourth, k)
  }

  only_zero_repeats(rim, turn, k => leftover(rim, first, third, fourth, k))
  leftover_tells(rim, first, third, fourth)
}

proof fn leftover_turns(rim: Rim, first: Line, second: Line, third: Line, fourth: Line, k: Int) {
  require ceva_is_zero(rim, first, second, third), ceva_is_zero(rim, first, second, fourth)
  claim leftover(rim, first, third, fourth, k)
    == leftover(rim, first, third, fourth, k + ends(first) - ends(second))

  nothing_is_left(rim, first, second, third, k)
  nothing_is_left(rim, first, second, third, k + ends(first) - ends(fourth))
  nothing_is_left(rim, first, second, fourth, k)
  nothing_is_left(rim, first, second, fourth, k + ends(first) - ends(third))

  // Those four are zero, and this ties them to the two in the claim.
  three_sums(first, second, third, fourth, k, j => kernel(rim, j))
}

// Both sides multiply out to the same powers.
proof fn three_sums(a: Line, b: Line, c: Line, d: Line, k: Int, power: fn(Int) -> Int) {
  claim ceva(a, c, d, e => power(k - e)) - ceva(a, c, d, e => power(k + ends(a) - ends(b) - e))
    == (ceva(a, b, d, e => power(k - e)) - ceva(a, b, d, e => power(k + ends(a) - ends(c) - e)))
      - (ceva(a, b, c, e => power(k - e)) - ceva(a, b, c, e => power(k + ends(a) - ends(d) - e)))
}

proof fn nothing_is_left(rim: Rim, first: Line, second: Line, third: Line, k: Int) {
  require ceva_is_zero(rim, first, second, third)
  claim leftover(rim, first, second, third, k) == 0

  kernel_obeys(rim, k)
  expand_ceva(rim, first, second, third, e => kernel(rim, k - e))
}

proof fn leftover_repeats(rim: Rim, first: Line, second: Line, third: Line, k: Int, j: Int) {
  require (k - j).floor_mod(rim.notches) == 0
  claim leftover(rim, first, second, third, k) == leftover(rim, first, second, third, j)

  prove every e in 0..90 { kernel(rim, k - e) == kernel(rim, j - e) }
}

// The values add up to zero round the diameter, the triangle and any pentagon that start at k.
spec fn polygons_cancel(rim: Rim, k: Int, value: fn(Int) -> Int) -> Bool {
  n = rim.notches
  value(k) + value((k + n / 2).floor_mod(n)) == 0
    and value(k) + value((k + n / 3).floor_mod(n)) + value((k + 2 * n / 3).floor_mod(n)) == 0
    and (n != 30
      or value(k)
          + value((k + 6).floor_mod(n))
          + value((k + 12).floor_mod(n))
          + value((k + 18).floor_mod(n))
          + value((k + 24).floor_mod(n))
        == 0)
}

proof fn leftover_polygons(rim: Rim, first: Line, second: Line, third: Line, k: Int) {
  claim polygons_cancel(rim, k, j => leftover(rim, first, second, third, j))

  prove every e in 0..90 { polygons_cancel(rim, k, j => kernel(rim, j - e)) } by { cases rim }
}

spec fn repeats(rim: Rim, turn: Int, value: fn(Int) -> Int) -> Bool {
  opaque
  every k in 0..rim.notches { value(k) == value((k + turn).floor_mod(rim.notches)) }
}

// Values that repeat are the same all round one of those polygons, so they must be zero.
proof fn only_zero_repeats(rim: Rim, turn: Int, value: fn(Int) -> Int) {
  require 0 < turn < rim.notches, repeats(rim, turn, value)
  require every k in 0..rim.notches { polygons_cancel(rim, k, value) }
  claim every k in 0..rim.notches { value(k) == 0 }
  decreases turn

  // Euclid's algorithm finds a turn that divides the rim, and so divides one polygon's side.
  n = rim.notches
  if n % turn != 0 {
    multiples_repeat(rim, turn, n - n % turn, value)
    prove repeats(rim, n % turn, value) by { rest_repeats(rim, n % turn, value) }
    only_zero_repeats(rim, n % turn, value)
  } else {
    side = if (n / 2) % turn == 0 { n / 2 } else if (n / 3) % turn == 0 { n / 3 } else { 6 }
    prove side % turn == 0 and (side == n / 2 or side == n / 3 or n == 30)
    prove every k in 0..n { value(k) == 0 } by { polygon_is_zero(rim, side, k, value) }
  }
}

proof fn polygon_is_zero(rim: Rim, side: Int, k: Int, value: fn(Int) -> Int) {
  require side == rim.notches / 2 or side == rim.notches / 3 or (side == 6 and rim == :thirty)
  require 0 <= k < rim.notches, repeats(rim, side, value), polygons_cancel(rim, k, value)
  claim value(k) == 0

  prove every times in 1..5 { value(k) == value((k + times * side).floor_mod(rim.notches)) } by {
    multiples_repeat(rim, side, times * side, value)
    unfold repeats(rim, times * side, value)
  }

  cases rim
}

proof fn rest_repeats(rim: Rim, turn: Int, value: fn(Int) -> Int) {
  require repeats(rim, rim.notches - turn, value)
  claim repeats(rim, turn, value)

  prove every k in 0..rim.notches { value(k) == value((k + turn).floor_mod(rim.notches)) } by {
    unfold repeats(rim, rim.notches - turn, value)
    at = (k + turn).floor_mod(rim.notches)
    prove value(at) == value((at + rim.notches - turn).floor_mod(rim.notches))
    cases rim
  }
}

proof fn wraps_once(rim: Rim, k: Int, turn: Int) {
  claim (k.floor_mod(rim.notches) + turn).floor_mod(rim.notches)
    == (k + turn).floor_mod(rim.notches)
}

proof fn multiples_repeat(rim: Rim, turn: Int, multiple: Int, value: fn(Int) -> Int) {
  require turn > 0, multiple >= 0, multiple % turn == 0, repeats(rim, turn, value)
  claim repeats(rim, multiple, value)
  decreases multiple

  if multiple > 0 {
    multiples_repeat(rim, turn, multiple - turn, value)
    prove every k in 0..rim.notches {
      value(k) == value((k + multiple).floor_mod(rim.notches))
    } by {
      unfold repeats(rim, turn, value)
      unfold repeats(rim, multiple - turn, value)
      at = (k + turn).floor_mod(rim.notches)
      prove value(at) == value((at + multiple - turn).floor_mod(rim.notches))
      wraps_once(rim, k + turn, multiple - turn)
    }
  }
}
