import ./forging { hexagon_code }

fn puzzle_with(title: Str, given: [Int], hidden: [Int], clue: Str = "") -> SharedPuzzle {
  layout = Layout.at(:twelve, given, hidden) else panic("bad pegs")
  SharedPuzzle.from(layout, title, clue) else panic("bad words")
}

fn hexagon(title: Str) -> SharedPuzzle { puzzle_with(title, [0, 4, 6, 10], [2, 8]) }

fn titles(shelf: Shelf) -> List<Text> { shelf.entries.map(entry => entry.puzzle.title) }

// The one in the middle has been won with two stars, and is half done again.
fn three_puzzles() -> Shelf {
  var shelf = Shelf()
  shelf.add(puzzle_with("First", [0, 3, 6, 9], [1, 7]))
  shelf.add(hexagon("Second"))
  shelf.add(puzzle_with("Third", [0, 4, 6, 10], [3, 9]))
  moves: List<Move> = [:plant(1), :lift, :plant(3), :plant(9), :plant(3), :hint]
  for move in moves { _ = shelf.play(hexagon("Second"), move) }
  shelf
}

test "the same puzzle takes new words, and keeps its place, round, window and stars" {
  var shelf = three_puzzles()
  shelf.add(puzzle_with("Again", [10, 6, 4, 0], [8, 2]))
  expect titles(shelf) == ["Third", "Again", "First"]
  expect shelf.entries.map(entry => entry.round().is_begun()) == [false, true, false]
  expect shelf.entries[1].round().rings == [9] and shelf.entries[1].finished()?.stars == 2
}

test "a replay leaves the newest window and the best stars" {
  var shelf = Shelf()
  moves: List<Move> = [:plant(3), :plant(9), :hint, :plant(2), :plant(8)]
  for move in moves { _ = shelf.play(hexagon("A"), move) }
  window = shelf.entries[0].finished() else panic("not finished")
  expect window.stars == 3 and window.pegs.notches == [0, 4, 6, 10, 2, 8]
  expect not shelf.entries[0].round().is_begun()
}

test "a removed puzzle is forgotten, and only a real move brings it back" {
  var shelf = three_puzzles()
  shelf.remove(hexagon("Any").layout)
  _ = shelf.play(hexagon("Back"), :lift)
  expect titles(shelf) == ["Third", "First"]
  expect shelf.play(hexagon("Back"), :plant(1)).stars() == 3
  expect titles(shelf) == ["Back", "Third", "First"] and shelf.entries[0].finished() is none
}

test "a shelf reads back, whether it's empty or has the longest words" {
  var shelf = three_puzzles()
  family = "👩‍👩‍👧‍👦"
  shelf.add(puzzle_with(family.repeat(40), [0, 1, 2, 3, 4], [5], clue: family.repeat(120)))
  expect read_shelf(write_shelf(shelf)) == shelf and read_shelf(write_shelf(Shelf())) == Shelf()
  expect read_shelf("[]") is none
}

// `stet accept` can't see into a slot that has its own reader, so this stands guard over the
// layout.
test "a line that the first shelf saved still reads back" {
  line = `{"puzzle":"@","attempt":{"notches":[0,4,6,10,3],"hints":[9],"has_lifted":false},`
    + `"win":{"notches":[0,4,6,10,3,9],"stars":2}}`

  entry = (read_shelf(line.replace("@", hexagon_code)) else panic("lost")).entries[0]
  expect entry.round().rings == [9] and entry.finished()?.stars == 2
}

test "an entry that's cut or changed anywhere costs no other" {
  set_time_limit(2m)
  shelf = three_puzzles()
  text = write_shelf(shelf)
  [first, victim, last] = text.lines() else panic("not three lines")
  for at in 0..victim.size {
    for rest in ["", "3" + victim[at + 1..], "\"" + victim[at + 1..], "\n" + victim[at..]] {
      found = read_shelf("{first}\n{victim[..at]}{rest}\n{last}") else panic("all lost")
      expect found.entries.filter(entry => entry.puzzle != hexagon("Second"))
        == [shelf.entries[0], shelf.entries[2]]
    }
  }
}

test "a round or a window that's damaged, or breaks a rule, doesn't cost its puzzle" {
  text = write_shelf(three_puzzles())
  (sound, damaged, has_round) = each(
    (`"hints":[9]`, `"hints":[0]`, false),
    (`"hints":[9]`, `"hints":7`, false),
    (`"stars":2`, `"stars":9`, true),
    ("3,9]", "3,8]", true),
  )

  entry = (read_shelf(text.replace(sound, damaged)) else panic("all lost")).entries[1]
  expect entry.puzzle == hexagon("Second") and entry.round().is_begun() == has_round
  expect (entry.finished() is none) == has_round
}
