test "a replay keeps the best stars and the newest window" {
  var progress = Progress {}
  progress.record(levels[0], Win { notches: [0, 1, 2, 3, 4], stars: 3 })
  progress.record(levels[0], Win { notches: [0, 2, 4, 6, 8], stars: 1 })
  window = progress.finished(levels[0]) else panic("not finished")
  expect window.stars == 3 and window.pegs.notches == [0, 2, 4, 6, 8]
  expect progress.first_unfinished() == 1
}

test "a saved window that doesn't make its level's total isn't finished" {
  wrong: List<List<Int>> = [[], [0, 2, 4, 6, 8, 11], [0, 2, 4, 6, 8, 8], [0, 2, 4, 6, 8, 22]]
  var progress = Progress {}
  progress.record(levels[2], Win { notches: each(wrong), stars: 3 })
  expect progress.finished(levels[2]) is none
}

test "a saved window with the right total isn't finished without the level's given pegs" {
  var progress = Progress {}
  progress.record(levels[2], Win { notches: [1, 3, 5, 7, 9, 11], stars: 3 })
  expect progress.finished(levels[2]) is none
}

// A circle is in one piece with one peg or with none.
test "a saved window with the right total isn't finished with the wrong number of pegs" {
  level = Level { name: "Whole", chapter: :porch, given: [], missing: [0], clue: "" }
  var progress = Progress {}
  progress.record(level, Win { notches: [], stars: 3 })
  expect progress.finished(level) is none
  progress.record(level, Win { notches: [4], stars: 3 })
  expect progress.finished(level) is not none
}
