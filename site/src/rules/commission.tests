import ./pieces { lost_pieces }

fn has_mirror(pegs: Pegs, axis: Int) -> Bool {
  pegs.notches.all(notch => pegs.has(pegs.rim.wrap(2 * axis - notch)))
}

fn has_half_turn(pegs: Pegs) -> Bool {
  pegs.notches.all(notch => pegs.has(pegs.rim.wrap(notch + pegs.rim.notches / 2)))
}

fn expect_a_fair_puzzle(number: Int) {
  commission = Commission(number)
  whole = commission.request.answer
  answer = Pegs.at(whole.rim, whole.notches[if commission.has_stray { 1 } else { 0 }..])
    else panic("bad pegs")
  is_mirrored = answer.notches.any(axis => {
    has_mirror(answer, axis) and answer.has(answer.rim.wrap(axis + answer.rim.notches / 2))
  })

  expect 6 <= answer.size() <= 10 and 1 <= commission.request.missing().size <= 3
  expect lost_pieces(answer) > 0
  expect match commission.symmetry {
    :mirror => is_mirrored
    :half_turn => has_half_turn(answer)
    :two_mirrors => is_mirrored and has_half_turn(answer)
  }
}

test "the first thousand commissions need lines to meet, and have true clues" {
  for number in 1..=1000 { expect_a_fair_puzzle(number) }
}

test "so does a commission of any number" (number: Int) { expect_a_fair_puzzle(number) }

test "commissions start small, and go on to every rim and many totals" {
  expect Commission(1).request.answer.rim == :twelve and Commission(2).request.answer.size() == 6
  requests = List.filled_by(100, i => Commission(i + 1).request)
  expect Set.of(requests.map(request => request.answer.rim)).size == 4
  expect Set.of(requests.map(request => request.pieces)).size >= 12
}
