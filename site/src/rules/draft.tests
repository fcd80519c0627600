import ./pegs { Pegs }
import ./shared { Layout }

fn hexagon(hidden: [Int]) -> PegChoice {
  pegs = Pegs.at(:twelve, [10, 8, 6, 4, 2, 0]) else panic("bad pegs")
  var choice = PegChoice.from(pegs) else panic("too few")
  for notch in hidden { _ = choice.toggle(notch) }
  choice
}

fn puzzle(hidden: [Int], title: Str, clue: Str, total: Str = "30") -> SharedPuzzle? {
  puzzle_from(Survey(try hexagon(hidden).layout()), total, title, clue)
}

expect puzzle([], "A", "") is none
expect hexagon([8, 1, 2, 4, 6, 4]).layout() == Layout.at(:twelve, [0, 4, 6, 10], [2, 8])
expect puzzle([2], each("", "  ", "\t\u{3000}"), "")?.title == "Untitled"
expect puzzle([2], "", " a\tb  六")?.clue == " a b  六"
expect puzzle([2], "a".repeat(41), "") is none

expect read_total(each("97", " 97 ", "\t97\u{a0}", "\u{3000}97", "0".repeat(30) + "97")) == 97
expect read_total(each("", " ", "abc", "97.5", "97.", "+97", "-97", "9 7", "1,330", "1e2")) is none
expect read_total("9".repeat(30)) is not none and read_total("9".repeat(30) + "x") is none

expect puzzle([2, 8], "", "", total: " 31")?.layout == Layout.at(:twelve, [0, 4, 6, 10], [1, 2])

// The last two would be 31 if they wrapped round.
expect puzzle([2, 8], "", "", total: each("", "0", "32", "4294967327", "18446744073709551647"))
  is none
