import ./by_trial { any_has, every_answer }
import ./commission { Commission }
import ./levels { levels }
import ./pieces { find_meetings, lost_pieces }

fn expect_found(request: Request, answers: [List<Int>], notches: [Int]) {
  given = request.answer.notches[..request.given]
  found = answer_with(request, notches)
  expect (found is not none) == any_has(answers, notches.filter(notch => not given.has(notch)))
  if found is some(answer) {
    expect answer.has_all(given + notches)
    expect answers.has(answer.notches.filter(notch => not given.has(notch)).sorted())
  }
}

test "an answer is found for one or two notches just when trying every arrangement finds one" {
  set_time_limit(2m)
  request = if each(true, false) {
    levels[each(0..13)].request()
  } else {
    Commission(each(1..=8)).request
  }

  answers = every_answer(request)
  for first in -1..=request.answer.rim.notches {
    for second in -1..=first { expect_found(request, answers, [first, second]) }
  }
}

test "no answer has more pegs than the request" {
  expect answer_with(levels[0].request(), [0, 1, 2, 3, 4, 5]) is none
}

// The page never has to search until one of the player's notches is known.
test "no level has more than two thousand arrangements to search" {
  level = each(levels.filter(level => not level.has_one_answer))
  var arrangements = 1
  for i in 1..level.missing.size {
    arrangements = arrangements * (level.chapter.rim.notches - level.given.size - i) / i
  }

  expect arrangements <= 2000
}

// Keeps count of the lost pieces as pegs come and go, which is quick enough to try millions of
// arrangements. `points` lists, for each two notches, the places where their line can meet others.
type Tally {
  points: List<List<List<Int>>>,
  lines_at: List<Int>,
  pegs: List<Int> = [],
  lost: Int = 0,
}

fn Tally.new(pegs: Pegs) -> Tally {
  rim = pegs.rim
  meetings = find_meetings(Pegs.at(rim, rim.all_notches()) else panic("bad pegs"))
  var points = List.filled(rim.notches, List.filled(rim.notches, List<Int>()))
  for point, meeting in meetings {
    for line in meeting.lines {
      points[line.from][line.to].push(point)
      points[line.to][line.from].push(point)
    }
  }

  var tally = Tally { points, lines_at: List.filled(meetings.size, 0) }
  for notch in pegs.notches { tally.plant(notch) }
  tally
}

// A third line through a point costs one piece, a fourth costs two more, and so on.
fn Tally.cost(self, notch: Int) -> Int {
  var cost = 0
  for peg in @pegs {
    for point in @points[notch][peg] {
      if @lines_at[point] > 1 { cost += @lines_at[point] - 1 }
    }
  }

  cost
}

fn Tally.draw_lines(edit self, notch: Int, change: Int) {
  for peg in @pegs {
    for point in @points[notch][peg] { @lines_at[point] += change }
  }
}

fn Tally.plant(edit self, notch: Int) {
  @lost += @cost(notch)
  @draw_lines(notch, 1)
  @pegs.push(notch)
}

fn Tally.lift(edit self) {
  notch = @pegs.pop() else panic("no peg")
  @draw_lines(notch, -1)
  @lost -= @cost(notch)
}

// The ways to plant `left` more pegs in the `free` notches, so that `goal` pieces are lost.
fn Tally.count_ways(edit self, free: [Int], left: Int, goal: Int) -> Int {
  if left == 1 { return free.count(notch => @lost + @cost(notch) == goal) }
  var ways = 0
  for i in 0..=free.size - left {
    @plant(free[i])
    ways += @count_ways(free[i + 1..], left - 1, goal)
    @lift()
  }

  ways
}

fn count_answers(request: Request) -> Int {
  given = request.answer.first(request.given)
  free = given.rim.all_notches().filter(notch => not given.has(notch))
  var tally = Tally(given)
  tally.count_ways(free, request.missing().size, lost_pieces(request.answer))
}

test "the tally finds as many answers as counting each arrangement does" {
  request = levels[each(0, 3, 12, 17, 18)].request()
  expect count_answers(request) == every_answer(request).size
}

test "a level that says it has one answer has no other" {
  set_time_limit(2m)
  expect count_answers(each(levels.filter(level => level.has_one_answer)).request()) == 1
}
