import ./round { Round }

// These were worked out by a separate program, which grouped the crossings by their positions.
const totals: List<Int> = [
  16, 31, 30, 30, 30, 57, 55, 30, 55, 96, 30, 94, 96, 163, 234, 55, 88, 54, 92, 156, 246, 228, 528,
  30, 55, 94, 256, 230, 552, 556, 456,
]

test "the levels ask for the totals that they were designed for" {
  expect levels.map(level => level.request().pieces) == totals
}

test "there are thirty-one levels, with different names" {
  expect levels.size == 31 and Set.of(levels.map(level => level.name)).size == 31
}

fn winning_notches(name: Str) -> List<Int> {
  level = levels.first_where(level => level.name == name) else panic("no such level")
  level.chapter.rim.all_notches().filter(notch => {
    var round = Round(level.request())
    round.plant(notch) and round.stage() == :won
  })
}

test "a clue that promises just one winning notch is right" {
  expect winning_notches("Spoilsport") == [5]
  expect winning_notches("A Hair's Breadth") == [15]
}
