fn pegs_at(rim: Rim, notches: [Int]) -> Pegs { Pegs.at(rim, notches) else panic("bad pegs") }

fn pieces(rim: Rim, notches: [Int]) -> Int { count_pieces(pegs_at(rim, notches)) }

test pieces {
  :twelve, []                   => 1
  :twelve, [5]                  => 1
  :twelve, [5, 6]               => 2
  :twelve, [5, 6, 0]            => 4
  :twelve, [0, 3, 6, 9]         => 8
  :twelve, [0, 2, 4, 6, 8]      => 16
  :twelve, [0, 2, 4, 6, 8, 11]  => 31
  :twelve, [0, 2, 4, 6, 8, 10]  => 30
  :twelve, [11, 0, 6, 1, 8, 4]  => 30
  :thirty, [0, 4, 6, 8, 14, 24] => 31  // This is a near miss.
}

// The answers are from sequence A006533 of the OEIS, which follows Poonen and Rubinstein.
test "regular polygons have their published counts" {
  set_time_limit(2m)
  (rim, corners, published) = each(
    (Rim.twenty_four, 8, 88),
    (Rim.eighteen, 9, 163),
    (Rim.thirty, 10, 230),
    (Rim.twelve, 12, 456),
    (Rim.twenty_four, 12, 456),
    (Rim.thirty, 15, 1471),
    (Rim.eighteen, 18, 2484),
    (Rim.twenty_four, 24, 9048),
    (Rim.thirty, 30, 21510),
  )

  expect pieces(rim, List.filled_by(corners, i => i * rim.notches / corners)) == published
}

test "an octagon has eight meetings of three lines, and one of four that costs three pieces" {
  found = find_meetings(pegs_at(:twenty_four, [0, 3, 6, 9, 12, 15, 18, 21]))
  sizes_and_costs = found.map(meeting => (meeting.lines.size, meeting.cost()))
  expect sizes_and_costs.sorted() == List.filled(8, (3, 1)) + [(4, 3)]
}

test "turning or flipping the pegs keeps their count" (rim: Rim, picks: [u8; 9], turn: u8) {
  notches = rim.all_notches().filter(notch => picks.any(pick => rim.wrap(pick) == notch))
  expect pieces(rim, notches.map(notch => rim.wrap(notch + turn))) == pieces(rim, notches)
  expect pieces(rim, notches.map(notch => rim.wrap(-notch))) == pieces(rim, notches)
}

// The page tells a player to lift a peg as soon as more pieces are lost than the request allows.
test "another peg never wins back a lost piece" (rim: Rim, picks: [u8; 12]) {
  var pegs = Pegs(rim)
  for pick in picks {
    before = lost_pieces(pegs)
    _ = pegs.plant(rim.wrap(pick))
    expect lost_pieces(pegs) >= before
  }
}
