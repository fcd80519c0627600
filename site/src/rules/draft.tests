fn hexagon(hidden: [Int]) -> Draft {
  pegs = Pegs.at(:twelve, [10, 8, 6, 4, 2, 0]) else panic("bad pegs")
  var draft = Draft.from(pegs) else panic("too few")
  for notch in hidden { _ = draft.toggle(notch) }
  draft
}

expect hexagon([]).puzzle("A", "") is none
expect hexagon([8, 1, 2, 4, 6, 4]).layout() == Layout.at(:twelve, [0, 4, 6, 10], [2, 8])
expect hexagon([2]).puzzle(each("", "  ", "\t\u{3000}"), "")?.title == "Untitled"
expect hexagon([2]).puzzle("", " a\tb  六")?.clue == " a b  六"
expect hexagon([2]).puzzle("a".repeat(41), "") is none
