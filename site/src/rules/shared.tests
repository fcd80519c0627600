test "a layout is the same in any order, and hints its hidden pegs clockwise from the top" {
  layout = Layout.at(:twelve, [10, 6, 4, 0], [8, 2]) else panic("refused")
  expect layout == Layout.at(:twelve, [0, 4, 6, 10], [2, 8])
  expect layout != Layout.at(:twelve, [0, 4, 6, 10], [3, 9])
  expect layout.request().pieces == 30 and layout.request().missing() == [2, 8]
}

test "a layout has six to twelve pegs in different notches, with one to three hidden" {
  expect Layout.at(:twelve, [0, 1, 2, 3, 4], [11]) is not none
  expect Layout.at(:twelve, [0, 1, 2, 3, 4, 5, 6, 7, 8], [9, 10, 11]) is not none
  expect Layout.at(:twelve, [0, 1, 2, 3, 4], [each(4, 12, -1)]) is none
  expect Layout.at(:twelve, [0, 1, 2, 3], [4]) is none
  expect Layout.at(:thirty, [0, 1, 2, 3, 4, 5, 6, 7, 8, 9], [10, 11, 12]) is none
  expect Layout.at(:twelve, [0, 1, 2, 3, 4, 5], []) is none
  expect Layout.at(:twelve, [0, 1], [2, 3, 4, 5]) is none
}

test "a title has up to 40 characters and a clue up to 120, in any script" {
  one = each("a", "六", "🌹", "e\u{301}", "कि", "🇫🇷", "👩‍👩‍👧‍👦")
  expect are_allowed(one.repeat(40), one.repeat(120)) and are_allowed(one, "")
  expect not are_allowed(one.repeat(41), "") and not are_allowed(one, one.repeat(121))
}

test "a title isn't blank, or two lines, or a tower of accents" {
  expect not are_allowed(each("", " \u{3000}\u{200b}", "a\nb", "e" + "\u{301}".repeat(2000)), "")
}
