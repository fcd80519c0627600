// Which notch a hint rings, how that's announced, and when the page says to lift a peg.
import random { Rng }
import test_tabs { BrowserTab, css, wait }
import ../rules/by_trial { any_has, every_answer, fair_hints }
import ../rules/commission { Commission }
import ../rules/forging { forged }
import ../rules/levels { levels }
import ../rules/request { Request }
import ../speaker { Speaker }
import ./helpers/notches { from_one }
import ./helpers/opening { Silence, open_game, open_game_after, open_level, open_link }
import ./helpers/playing { plant }
import ./helpers/reading {
  announced_ring, center_of, circle_of, live_texts, round_in, stars_of, status_of, text_of,
}
import ./helpers/saves { store_commissions }

with test_tabs, Speaker = Silence {}

const ring_message = "A dashed ring marks a notch in one answer."
const lift_message = "The ring is for another answer. Lift a peg."

// Returns the notch that's announced.
fn take_hint(tab: BrowserTab) -> Int {
  tab.click("Hint")
  announced_ring(tab)
}

test "where any five pegs win, no hint says to lift one" {
  tab = open_level("Doubling")
  plant(tab, [2])
  for _ in 0..4 {
    ring = take_hint(tab)
    expect status_of(tab) == ring_message
    plant(tab, [ring])
  }

  expect status_of(tab) == "Exactly 16. The window is finished!" and stars_of(tab) == "1 of 3 stars"
}

// Spokes is won by any two of 2, 6, 8 and 12, or of 3, 5, 9 and 11. It was built from 2 and 8.
test "a peg that wins with the ring can stay, though the request wasn't built with it" {
  tab = open_level("Spokes")
  plant(tab, [6])
  ring = take_hint(tab)
  expect [2, 8, 12].has(ring) and status_of(tab) == ring_message
  plant(tab, [ring])
  expect status_of(tab) == "Exactly 30. The window is finished!"
}

test "a peg that can't win with the ring has to be lifted" {
  tab = open_level("Spokes")
  expect take_hint(tab) == 2
  plant(tab, [3])
  expect status_of(tab) == lift_message
  tab.click("Lift")
  expect status_of(tab) == ring_message and take_hint(tab) == 8
}

test "there's no hint to take once the pegs and rings make an answer" {
  tab = open_level("Spokes")
  expect take_hint(tab) == 2
  plant(tab, [6])
  expect status_of(tab) == ring_message and tab.is_disabled("Hint")
  plant(tab, [2])
  expect status_of(tab) == "Exactly 30. The window is finished!"
}

test "a hint keeps a peg that can win, and its ring outlasts a reload and a second tab" {
  var tab = open_level("Spokes")
  plant(tab, [3])
  first = take_hint(tab)
  expect [5, 9, 11].has(first) and status_of(tab) == ring_message
  before = circle_of(tab)
  if each(true, false) { tab.reload() } else { tab = open_game() }
  expect circle_of(tab) == before and stars_of(tab) == "1 of 3 stars"
  tab.click("Start over")
  second = take_hint(tab)
  expect [3, 5, 9, 11].has(second) and second != first
  plant(tab, [first, second])
  expect status_of(tab) == "Exactly 30. The window is finished!" and stars_of(tab) == "1 of 3 stars"
}

// Commission 1 is won by 5 and 10, 6 and 8, 9 and 10, or 10 and 11. It was built from 9 and 10.
test "a commission's hint keeps a peg that can win, and otherwise fits the clue" {
  (peg, ring, message) = each((6, 8, ring_message), (2, 9, lift_message))
  tab = open_game()
  tab.click("Endless")
  plant(tab, [peg])
  expect take_hint(tab) == ring and status_of(tab) == message
}

// Windmill's answers with a peg at 2 add 4 and 10, 4 and 14, 7 and 10, or 10 and 16.
test "a hint has only the newest peg lifted, if that's enough" {
  tab = open_level("Windmill")
  plant(tab, [2, 9])
  ring = take_hint(tab)
  expect [4, 7, 10, 14, 16].has(ring) and status_of(tab) == lift_message
  tab.click("Lift")
  expect status_of(tab) == ring_message
  expect circle_of(tab) == "A circle of 18 notches. Pegs: 2, 3, 6, 8, 17, 18. Rings: {ring}."
  plant(tab, [ring])
  plant(tab, [take_hint(tab)])
  expect status_of(tab) == "Exactly 96. The window is finished!"
}

test "The Great Rose's hints are for its only answer" {
  tab = open_level("The Great Rose")
  plant(tab, [2])
  expect take_hint(tab) == 3 and status_of(tab) == lift_message
  tab.click("Lift")
  plant(tab, [5])
  expect status_of(tab) == ring_message
}

test "a hint is explained even if the press before it was refused" {
  tab = open_game()
  plant(tab, [3, 3])
  tab.click("Hint")
  expect status_of(tab) == ring_message
}

test "a lift costs one star, and a hint costs two and rings a notch of the answer" {
  tab = open_game_after(2)
  expect stars_of(tab) == "3 of 3 stars"
  plant(tab, [2])
  tab.press("backspace")
  expect stars_of(tab) == "2 of 3 stars"
  tab.click("Hint")
  expect stars_of(tab) == "1 of 3 stars" and tab.is_disabled("Hint")
  expect center_of(tab, ".hint") == [-87, -50]
  expect status_of(tab) == ring_message
}

// None of Pinwheel's four answers has a peg at 6.
test "a hint says so if a peg has to come out before its ring will help" {
  tab = open_game_after(7)
  plant(tab, [6])
  tab.click("Hint")
  expect status_of(tab) == lift_message
  tab.click("Lift")
  expect status_of(tab) == ring_message
}

test "a player who takes hints and does as they're told wins, and never misses" {
  set_time_limit(2m)
  index = each(3, 7, 12, 14)
  var rng = random.new(each(0..6))
  (missing, rim) = (levels[index].missing, levels[index].chapter.rim)
  free = rim.all_notches().filter(notch => not levels[index].given.has(notch))
  var own = rng.sample(from_one(free), 1 + rng.below(missing.size - 1)), rings = List<Int>()
  tab = open_game_after(index)
  plant(tab, own)
  for _ in 0..4 * missing.size {
    status = status_of(tab)
    expect not status.starts_with("That's ")
    if status.starts_with("Exactly ") { break }
    if status.ends_with("Lift a peg.") {
      tab.click("Lift")
      _ = own.pop()
    } else if rings.first_where(notch => not own.has(notch)) is some(ring) {
      plant(tab, [ring])
      own.push(ring)
    } else {
      tab.click("Hint")
      rings.push(announced_ring(tab))
    }
  }

  expect status_of(tab).ends_with("The window is finished!")
}

test "a hinted round is saved with one star, even if a peg is lifted after the hint" {
  tab = open_game_after(2)
  tab.click("Hint")
  plant(tab, [2])
  tab.press("backspace")
  expect stars_of(tab) == "1 of 3 stars" and tab.count(css(".hint")) == 1
  plant(tab, [11])
  tab.click("Gallery")
  expect text_of(tab, "#star-total") == "7 of 93 stars"
}

test "a hint's notch is announced, and the circle names each ring that has no peg" {
  tab = open_game_after(3)
  for notch in [2, 8] {
    tab.click("Hint")
    expect live_texts(tab).has("A ring marks notch {notch}.")
  }

  expect circle_of(tab) == "A circle of 12 notches. Pegs: 1, 4, 7, 10. Rings: 2, 8."
  plant(tab, [2])
  expect circle_of(tab) == "A circle of 12 notches. Pegs: 1, 2, 4, 7, 10. Rings: 8."
}

test "a window that's won with another answer has no ring to describe" {
  tab = open_game_after(3)
  tab.click("Hint")
  plant(tab, [3, 9])
  expect circle_of(tab) == "A circle of 12 notches. Pegs: 1, 3, 4, 7, 9, 10."
}

test "the hidden pegs are hinted clockwise from the top" {
  tab = open_link("/#" + forged(`[12,[10,6,4,0],[8,2],"A",""]`))
  for rings in ["3", "3, 9"] {
    tab.click("Hint")
    expect round_in(tab) == "A: 1, 5, 7, 11. Rings: {rings}. 1 of 3 stars"
  }
}

type Source = level(Text) | commission(Int)

const sources: List<Source> = [
  :level("Doubling"),
  :level("Spokes"),
  :level("Pinwheel"),
  :level("Windmill"),
  :level("Missing Tooth"),
  :commission(1),
  :commission(5),
]

fn open_source(source: Source) -> (BrowserTab, Request) {
  match source {
    :level(name) => {
      level = levels.first_where(level => level.name == name) else panic("no such level")
      (open_level(name), level.request())
    }
    :commission(number) => {
      tab = open_game()
      store_commissions(tab, number - 1)
      tab.click("Endless")
      (tab, Commission(number).request)
    }
  }
}

// A plain record of a round, with only the player's own pegs. Its notches count from 0.
data Played {
  request: Request,
  answers: List<List<Int>>,
  pegs: List<Int> = [],
  rings: List<Int> = [],
}

// Half the pegs come from some answer, but none wins, so that the round goes on.
fn Played.plant(edit self, tab: BrowserTab, edit rng: Rng) {
  notches = if rng.below(2) == 0 {
    @answers[rng.below(@answers.size)]
  } else {
    @request.answer.rim.all_notches()
  }

  notch = notches[rng.below(notches.size)]
  is_taken = @pegs.has(notch) or @request.answer.notches[..@request.given].has(notch)
  left = @request.missing().size - @pegs.size
  if is_taken or left == 0 or (left == 1 and any_has(@answers, @pegs + [notch])) { return }
  plant(tab, from_one([notch]))
  @pegs.push(notch)
}

fn Played.take_hint(edit self, tab: BrowserTab) {
  ring: Int? = if tab.is_disabled("Hint") { none } else { take_hint(tab) - 1 }
  expect fair_hints(@request, @answers, @pegs, @rings).has(ring)
  if ring is some(notch) { @rings.push(notch) }
}

fn Played.expect_status(self, tab: BrowserTab) {
  status = status_of(tab)
  has_ring = @rings.any(ring => not @pegs.has(ring))
  if any_has(@answers, @pegs + @rings) {
    expect not status.contains("Lift") and (status == ring_message) == has_ring
  } else if has_ring and @pegs.size < @request.missing().size {
    expect status == lift_message or status == "Too many lines meet already. Lift a peg."
  } else {
    expect status != lift_message and status != ring_message
  }
}

test "after any moves, a hint is for a best answer, and the page says to lift just when it must" {
  set_time_limit(2m)
  (tab, request) = open_source(each(sources))
  var rng = random.new(each(0..4)), played = Played { request, answers: every_answer(request) }
  for _ in 0..20 {
    match rng.below(6) {
      0..=2 => played.plant(tab, edit rng)
      3 => played.take_hint(tab)
      else => if played.pegs.pop() is not none { tab.click("Lift") }
    }

    wait(1s)
    played.expect_status(tab)
  }
}
