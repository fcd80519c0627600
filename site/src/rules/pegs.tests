test "a notch holds only one peg" {
  var pegs = Pegs(:twelve)
  expect pegs.plant(7) and pegs.plant(0)
  expect not pegs.plant(7)
  expect pegs.notches == [7, 0] and pegs.clockwise() == [0, 7]
}

test "pegs can't be repeated, or stand off the rim" {
  expect Pegs.at(:twelve, [0, 11])?.size() == 2
  expect Pegs.at(:twelve, each([3, 3], [0, 12], [-1, 4])) is none
}
