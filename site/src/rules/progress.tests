fn win(level: Level, notches: [Int], takes_hint: Bool = false) -> Won {
  var round = Round(level.request())
  if takes_hint { round.take_hint() }
  for notch in notches { _ = round.plant(notch) }
  round.as_won() else panic("not won")
}

fn saved_as(level: Level, notches: [Int]) -> Progress {
  var progress = Progress {}
  progress.wins[level.name] = Win { notches, stars: 3 }
  progress
}

test "a replay keeps the best stars and the newest window" {
  var progress = Progress {}
  progress.record(levels[0], win(levels[0], [0, 1, 2, 3, 4]))
  progress.record(levels[0], win(levels[0], [0, 2, 4, 6, 8], takes_hint: true))
  window = progress.finished(levels[0]) else panic("not finished")
  expect window.stars == 3 and window.pegs.notches == [0, 2, 4, 6, 8]
  expect progress.first_unfinished() == 1
}

test "a saved window that doesn't make its level's total isn't finished" {
  wrong: List<List<Int>> = [[], [0, 2, 4, 6, 8, 11], [0, 2, 4, 6, 8, 8], [0, 2, 4, 6, 8, 22]]
  expect saved_as(levels[2], each(wrong)).finished(levels[2]) is none
}

test "a saved window with the right total isn't finished without the level's given pegs" {
  expect saved_as(levels[2], [1, 3, 5, 7, 9, 11]).finished(levels[2]) is none
}

// A circle is in one piece with one peg or with none.
test "a saved window with the right total isn't finished with the wrong number of pegs" {
  level = Level { name: "Whole", chapter: :porch, given: [], missing: [0], clue: "" }
  expect saved_as(level, []).finished(level) is none
  expect saved_as(level, [4]).finished(level) is not none
}

// Renaming a level, or changing its rim, its given pegs or its total, would lose players' windows.
const saved_by_the_first_version = """
  \{"commissions": 7, "wins": \{
    "Doubling": \{"notches": [0, 2, 5, 7, 10], "stars": 1},
    "The Surprise": \{"notches": [0, 2, 4, 7, 10, 6], "stars": 2},
    "Honeycomb": \{"notches": [0, 2, 4, 6, 8, 10], "stars": 3},
    "Spokes": \{"notches": [0, 3, 6, 9, 1, 7], "stars": 1},
    "Looking Glass": \{"notches": [0, 1, 4, 6, 8, 11], "stars": 2},
    "Spoilsport": \{"notches": [0, 2, 4, 7, 8, 10, 5], "stars": 3},
    "Twice Over": \{"notches": [2, 3, 6, 9, 10, 11, 1], "stars": 1},
    "Pinwheel": \{"notches": [4, 6, 9, 13, 0, 15], "stars": 2},
    "Kite": \{"notches": [4, 9, 12, 14, 16, 2, 6], "stars": 3},
    "Lantern": \{"notches": [0, 2, 5, 9, 11, 16, 7, 13], "stars": 1},
    "Lopsided": \{"notches": [0, 2, 4, 8, 12, 15], "stars": 2},
    "Scallop": \{"notches": [0, 6, 9, 12, 14, 16, 2, 4], "stars": 3},
    "Windmill": \{"notches": [2, 5, 7, 16, 17, 8, 11, 14], "stars": 1},
    "Nine Sisters": \{"notches": [0, 2, 4, 8, 12, 14, 6, 10, 16], "stars": 2},
    "Thistle": \{"notches": [0, 1, 4, 7, 9, 14, 15, 3, 11, 17], "stars": 3},
    "Arrowhead": \{"notches": [3, 9, 11, 17, 19, 13, 21], "stars": 1},
    "Compass": \{"notches": [0, 3, 6, 9, 12, 15, 18, 21], "stars": 2},
    "Missing Tooth": \{"notches": [3, 12, 15, 18, 21, 6, 9], "stars": 3},
    "Crossroads": \{"notches": [0, 6, 8, 12, 20, 4, 16, 18], "stars": 1},
    "Trefoil": \{"notches": [0, 2, 14, 16, 18, 22, 6, 8, 10], "stars": 2},
    "Scarab": \{"notches": [1, 4, 6, 13, 15, 18, 23, 8, 11, 21], "stars": 3},
    "Crown": \{"notches": [0, 4, 8, 12, 14, 16, 18, 6, 10, 20], "stars": 1},
    "Quatrefoil": \{"notches": [0, 1, 5, 6, 11, 12, 17, 18, 23, 7, 13, 19], "stars": 2},
    "A Hair's Breadth": \{"notches": [0, 3, 10, 20, 27, 15], "stars": 3},
    "Starling": \{"notches": [8, 11, 14, 20, 29, 2, 26], "stars": 1},
    "Chalice": \{"notches": [0, 3, 7, 15, 19, 11, 23, 27], "stars": 2},
    "Thrift": \{"notches": [5, 11, 13, 17, 19, 23, 25, 29, 1, 7], "stars": 3},
    "Marigold": \{"notches": [0, 3, 9, 15, 18, 24, 6, 12, 21, 27], "stars": 1},
    "Poinsettia": \{"notches": [1, 6, 9, 11, 14, 16, 19, 24, 26, 4, 21, 29], "stars": 2},
    "Triskelion": \{"notches": [1, 2, 5, 11, 12, 19, 21, 22, 25, 9, 15, 29], "stars": 3},
    "The Great Rose": \{"notches": [0, 6, 12, 18, 2, 4, 8, 10, 14, 16, 20, 22], "stars": 1}
  }}
  """

test "what the first version saved still reads back, for every level" {
  progress = read_progress(saved_by_the_first_version) else panic("unreadable")
  expect progress.commissions == 7
  for i, level in levels { expect progress.finished(level)?.stars == i % 3 + 1 }
}

test "an entry that has taken another's name doesn't displace its window" {
  (real, renamed) = (`{"notches":[0,2,4,6,8,10],"stars":2}`, `{"notches":[0,3,6,9,1,7],"stars":3}`)
  (first, second) = each((real, renamed), (renamed, real))
  progress = read_progress("\{\"wins\":\{\"Honeycomb\":{first},\"Honeycomb\":{second}}}")
  expect progress?.finished(levels[2])?.stars == 2
}

test "the commissions outlast damage to all the windows at once" {
  expect read_progress(`{"wins":[3],"commissions":4}`)?.commissions == 4
}
