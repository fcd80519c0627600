// Which notch a hint rings, and when the page says to lift a peg.
import random { Rng }
import test_tabs { BrowserTab, css, wait }
import ./playing { Silence, announced_ring, choose_tile, open_game, plant_at, status_of, text_of }
import ./rules/by_trial { any_has, every_answer }
import ./rules/commission { Commission }
import ./rules/levels { levels }
import ./rules/request { Request }
import ./speaker { Speaker }

with test_tabs, Speaker = Silence {}

const ring_message = "A dashed ring marks a notch in one answer."
const lift_message = "The ring is for another answer. Lift a peg."
const half_done_key = "thirty-one-slices.half-done"

// The examples count notches from 1, as the page does.
fn plant(tab: BrowserTab, notches: [Int]) { plant_at(tab, notches.map(notch => notch - 1)) }

// Returns the notch that's announced.
fn take_hint(tab: BrowserTab) -> Int {
  tab.click("Hint")
  announced_ring(tab) + 1
}

fn open_level(name: Str) -> BrowserTab {
  tab = open_game()
  choose_tile(tab, name)
  tab
}

fn stars(tab: BrowserTab) -> Text { tab.name_of(css(".stars")) }

fn circle(tab: BrowserTab) -> Text { tab.name_of(css(".wheel")) }

test "where any five pegs win, no hint says to lift one" {
  tab = open_level("Doubling")
  plant(tab, [2])
  for _ in 0..4 {
    ring = take_hint(tab)
    expect status_of(tab) == ring_message
    plant(tab, [ring])
  }

  expect status_of(tab) == "Exactly 16. The window is finished!" and stars(tab) == "1 of 3 stars"
}

// Spokes is won by any two of 2, 6, 8 and 12, or of 3, 5, 9 and 11. It was built from 2 and 8.
test "a peg that wins with the ring can stay, though the request wasn't built with it" {
  tab = open_level("Spokes")
  plant(tab, [6])
  ring = take_hint(tab)
  expect [2, 8, 12].has(ring) and status_of(tab) == ring_message
  plant(tab, [ring])
  expect status_of(tab) == "Exactly 30. The window is finished!"
}

test "a peg that can't win with the ring has to be lifted" {
  tab = open_level("Spokes")
  expect take_hint(tab) == 2
  plant(tab, [3])
  expect status_of(tab) == lift_message
  tab.click("Lift")
  expect status_of(tab) == ring_message and take_hint(tab) == 8
}

test "a round that was saved when hints knew of only one answer still opens" {
  tab = open_game()
  spokes = `{"notches":[0,3,6,9,5],"hints":[1],"has_lifted":false}`
  tab.store(
    :local,
    half_done_key,
    "\{\"attempts\":\{\"Spokes\":{spokes}},\"last_level\":\"Spokes\"}",
  )
  tab.reload()
  expect circle(tab) == "A circle of 12 notches. Pegs: 1, 4, 6, 7, 10. Rings: 2."
  expect stars(tab) == "1 of 3 stars" and status_of(tab) == ring_message
}

type Puzzle = level(Text) | commission(Int)

const puzzles: List<Puzzle> = [
  :level("Doubling"),
  :level("Spokes"),
  :level("Pinwheel"),
  :level("Windmill"),
  :level("Missing Tooth"),
  :commission(1),
  :commission(5),
]

fn open_puzzle(puzzle: Puzzle) -> (BrowserTab, Request) {
  match puzzle {
    :level(name) => {
      level = levels.first_where(level => level.name == name) else panic("no such level")
      (open_level(name), level.request())
    }
    :commission(number) => {
      tab = open_game()
      tab.store(:local, "thirty-one-slices.progress", "\{\"commissions\":{number - 1}}")
      tab.click("Endless")
      (tab, Commission(number).request)
    }
  }
}

// A plain record of a round, with only the player's own pegs. Its notches count from 0.
data Played {
  request: Request,
  answers: List<List<Int>>,
  pegs: List<Int> = [],
  rings: List<Int> = [],
}

// Half the pegs come from some answer, but none wins, so that the round goes on.
fn Played.plant(edit self, tab: BrowserTab, edit rng: Rng) {
  notches = if rng.below(2) == 0 {
    @answers[rng.below(@answers.size)]
  } else {
    @request.answer.rim.all_notches()
  }

  notch = notches[rng.below(notches.size)]
  is_taken = @pegs.has(notch) or @request.answer.notches[..@request.given].has(notch)
  left = @request.missing().size - @pegs.size
  if is_taken or left == 0 or (left == 1 and any_has(@answers, @pegs + [notch])) { return }
  plant_at(tab, [notch])
  @pegs.push(notch)
}

fn Played.take_hint(edit self, tab: BrowserTab) {
  if not tab.is_disabled("Hint") { @rings.push(take_hint(tab) - 1) }
}

fn Played.expect_status(self, tab: BrowserTab) {
  status = status_of(tab)
  has_ring = @rings.any(ring => not @pegs.has(ring))
  if any_has(@answers, @pegs + @rings) {
    expect not status.contains("Lift") and (status == ring_message) == has_ring
  } else if has_ring and @pegs.size < @request.missing().size {
    expect status == lift_message or status == "Too many lines meet already. Lift a peg."
  } else {
    expect status != lift_message and status != ring_message
  }
}

test "after any moves, the page says to lift just when no answer has the pegs and the rings" {
  set_time_limit(2m)
  (tab, request) = open_puzzle(each(puzzles))
  var rng = random.new(each(0..4)), played = Played { request, answers: every_answer(request) }
  for _ in 0..20 {
    match rng.below(6) {
      0..=2 => played.plant(tab, edit rng)
      3 => played.take_hint(tab)
      else => if played.pegs.pop() is not none { tab.click("Lift") }
    }

    wait(1s)
    played.expect_status(tab)
  }
}
