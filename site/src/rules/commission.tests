import codec
import sha256
import ./pieces { lost_pieces }
import ./symmetries { has_mirror, has_turn }

// This reads the clue as a player would, and doesn't ask the commission what it meant.
fn expect_a_fair_request(number: Int) {
  commission = Commission(number)
  (request, clue) = (commission.request, commission.clue())
  whole = request.answer
  half = whole.rim.notches / 2

  // The first peg is always a given one, and so is gray.
  strays = if clue.starts_with("Apart from a stray gray peg, one answer ") { 1 } else { 0 }
  answer = Pegs.at(whole.rim, whole.notches[strays..]) else panic("bad pegs")
  axes = answer.notches.filter(peg => has_mirror(answer, 2 * peg) and answer.has(peg + half))

  expect 6 <= answer.size() <= 10 and 1 <= request.missing().size <= 3 and request.given >= 1
  expect lost_pieces(answer) > 0
  expect match clue.cut_text("ne answer ").1 else "" {
    "has a mirror, which runs from a peg to the peg opposite." => not axes.is_empty()
    "looks the same upside down." => has_turn(answer, 2)
    "has two mirrors, at right angles to each other." =>
      axes.any(peg => has_mirror(answer, 2 * peg + half))
    else => false
  }
}

test "the first thousand commissions need lines to meet, and have true clues" {
  for number in 1..=1000 { expect_a_fair_request(number) }
}

test "so does a commission of any number" (number: Int) { expect_a_fair_request(number) }

test "commissions start small, and go on to every rim and many totals" {
  expect Commission(1).request.answer.rim == :twelve and Commission(2).request.answer.size() == 6
  requests = List.filled_by(100, i => Commission(i + 1).request)
  expect Set.of(requests.map(request => request.answer.rim)).size == 4
  expect Set.of(requests.map(request => request.pieces)).size >= 12
}

// All that a player sees of a commission, and the notches that its hints go to.
fn summary(number: Int) -> Text {
  commission = Commission(number)
  request = commission.request
  given = request.answer.notches[..request.given].map(notch => "{notch}").join(" ")
  missing = request.missing().map(notch => "{notch}").join(" ")
  "{request.pieces} on {request.answer.rim.notches}: {given} + {missing}, {commission.symmetry.name}"
}

// Players compare commissions by number, so these must stay as they were first published.
test summary {
  1          => "30 on 12: 0 6 2 3 + 8 9, half_turn"
  2          => "30 on 18: 3 12 17 16 + 7 8, mirror"
  5          => "56 on 18: 0 16 7 8 11 + 17 2, half_turn"
  12         => "30 on 30: 29 14 5 20 23 + 8, two_mirrors"
  1000       => "244 on 24: 0 12 23 5 18 10 22 + 11 17 6, half_turn"
  4294967296 => "246 on 30: 19 4 25 16 17 3 18 + 10 1 2, half_turn"
}

test "the first thousand commissions are the ones that were first published" {
  summaries = List.filled_by(1000, i => summary(i + 1)).join("\n")
  expect codec.hex(sha256.sha256(summaries))
    == "67ef2de74e0d3aba4ff23868989eae0470668928213edc79e54b6f374801a5e2"
}
