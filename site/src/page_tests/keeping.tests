// A round lasts, with what it has cost, until it's won.
import random
import test_tabs { BrowserTab, css, wait }
import ../rules/by_trial { every_answer, fair_hints }
import ../rules/commission { Commission }
import ../rules/levels { levels }
import ../rules/pegs { Pegs }
import ../rules/pieces { count_pieces }
import ../rules/request { Request }
import ../speaker { Speaker }
import ./helpers/notches { from_one, spoken }
import ./helpers/opening {
  Silence, copied_hexagon_link, open_game, open_game_after, open_level, open_second_level,
}
import ./helpers/playing { choose_tile, go_on, plant }
import ./helpers/reading {
  announced_ring, center_of, circle_of, half_done_tiles, live_texts, marker_notch, round_in,
  stars_of, status_of, text_of, totals,
}

with test_tabs, Speaker = Silence {}

test "a hint and its cost outlast a reload, a tile and a second tab, until the round is won" {
  var tab = open_level("Honeycomb")
  tab.click("Hint")
  match each("reload", "tile", "second tab") {
    "reload" => tab.reload()
    "second tab" => tab = open_game()
    else => {}
  }

  choose_tile(tab, "Honeycomb")
  expect stars_of(tab) == "1 of 3 stars"
  expect center_of(tab, ".hint") == [-87, -50]
  plant(tab, [11])
  expect totals(tab) == "1 of 31 windows, 1 of 93 stars"
  choose_tile(tab, "Honeycomb")
  plant(tab, [11])
  expect totals(tab) == "1 of 31 windows, 3 of 93 stars"
}

test "Play opens at the last move, and every half-done level is marked and kept" {
  tab = open_level("Spokes")
  plant(tab, [3])
  choose_tile(tab, "Honeycomb")
  plant(tab, [10])
  tab.reload()
  expect text_of(tab, "h2") == "Honeycomb"
  expect status_of(tab) == "That's 1 too many. More lines have to meet."
  expect half_done_tiles(tab) == ["Honeycomb", "Spokes"]
  choose_tile(tab, "Spokes")
  expect circle_of(tab) == "A circle of 12 notches. Pegs: 1, 3, 4, 7, 10."
  expect text_of(tab, "#pieces") == "16" and stars_of(tab) == "3 of 3 stars"
  plant(tab, [9])
  expect totals(tab) == "1 of 31 windows, 3 of 93 stars"

  // The last move won, so Honeycomb's round doesn't come into it.
  tab.reload()
  expect text_of(tab, "h2") == "Doubling"
}

test "a look, a press that does nothing and a commission don't change where Play opens" {
  tab = open_game()
  tab.click("Hint")
  choose_tile(tab, "Spokes")
  tab.click("Hint")
  choose_tile(tab, "Doubling")
  tab.press("backspace")
  tab.click("Endless")
  plant(tab, [9])
  tab.reload()
  expect text_of(tab, "h2") == "Spokes"
}

test "a commission's pegs outlast a reload, and the next one starts afresh" {
  tab = open_game()
  tab.click("Endless")
  plant(tab, [9])
  tab.reload()
  tab.click("Endless")
  expect text_of(tab, "h2") == "Commission 1" and text_of(tab, "#pieces") == "16"
  expect circle_of(tab) == "A circle of 12 notches. Pegs: 1, 3, 4, 7, 9."
  plant(tab, [10])
  tab.reload()
  tab.click("Endless")
  expect text_of(tab, "h2") == "Commission 2" and tab.count(css(".peg:not(.given)")) == 0
}

test "Start over takes out the player's pegs for what a lift costs, and leaves the rings" {
  tab = open_game_after(3)
  expect tab.is_disabled("Start over")
  plant(tab, [3, 2])
  expect text_of(tab, "#pieces") == "31"
  tab.press_in("Start over", "space")
  expect tab.is_focused("Plant a peg")
  for _ in 0..2 {
    expect circle_of(tab) == "A circle of 12 notches. Pegs: 1, 4, 7, 10."
    expect text_of(tab, "#pieces") == "8" and stars_of(tab) == "2 of 3 stars"
    tab.reload()
  }

  tab.click("Hint")
  plant(tab, [2])
  tab.click("Start over")
  expect center_of(tab, ".hint") == [50, -87]
  expect tab.count(css(".peg")) == 4 and stars_of(tab) == "1 of 3 stars"
  tab.click("Studio")
  expect not tab.is_visible("Start over")
}

test "a reload carries on from the first window that isn't finished" {
  tab = open_second_level()
  tab.reload()
  expect text_of(tab, "h2") == "The Surprise" and text_of(tab, "#pieces") == "16"
  plant(tab, [2])
  tab.reload()
  expect text_of(tab, "h2") == "The Surprise" and text_of(tab, "#pieces") == "30"
}

test "a level and a commission each keep their own pegs, and the marker fits the rim" {
  tab = open_game_after(23)
  plant(tab, [21, 30])
  tab.click("Endless")
  expect tab.count(css(".notch")) == 12 and marker_notch(tab) == 1
  tab.click("Hint")
  tab.click("Play")
  expect tab.count(css(".peg")) == 6 and tab.count(css(".hint")) == 0
  tab.click("Endless")
  expect tab.count(css(".hint")) == 1
}

fn expect_finished(tab: BrowserTab, screen: Str, title: Str, pieces: Int) {
  tab.click(screen)
  expect text_of(tab, "h2") == title and tab.count(css(".wheel .pane")) == pieces
}

test "each kind of round shows its own finished window, until the player goes on from it" {
  tab = open_game()
  plant(tab, [1, 2, 3, 4, 5])
  tab.click("Endless")
  plant(tab, [9, 10])
  tab.visit(copied_hexagon_link)
  plant(tab, [3, 9])
  expect status_of(tab) == "Exactly 30. The window is finished!"
  expect_finished(tab, "Play", "Doubling", 16)
  expect_finished(tab, "Endless", "Commission 1", 30)
  for (name, pegs) in [("Hexagon", "1, 5, 7, 11"), ("Doubling", "none")] {
    choose_tile(tab, name)
    expect round_in(tab) == "{name}: {pegs}. 3 of 3 stars"
    expect_finished(tab, "Endless", "Commission 1", 30)
  }

  tab.reload()
  expect text_of(tab, "h2") == "The Surprise"
  tab.click("Endless")
  expect text_of(tab, "h2") == "Commission 2"
}

type Place = honeycomb | spokes | endless
type Step = plant | lift | start_over | hint | leave | change_tab | reload

// A plain record of a round, with only the player's own pegs. Its notches count from 0.
data Kept { pegs: List<Int> = [], rings: List<Int> = [], stars: Int = 3 }

fn visit(tab: BrowserTab, place: Place) {
  if place == :endless { tab.click("Endless") } else { choose_tile(tab, heading_at(place, 0)) }
}

fn heading_at(place: Place, commission: Int) -> Text {
  match place {
    :honeycomb => "Honeycomb"
    :spokes => "Spokes"
    :endless => "Commission {commission}"
  }
}

fn request_at(place: Place, commission: Int) -> Request {
  match place {
    :honeycomb => levels[2].request()
    :spokes => levels[3].request()
    :endless => Commission(commission).request
  }
}

fn Kept.all_pegs(self, request: Request) -> Pegs {
  Pegs.at(request.answer.rim, request.answer.notches[..request.given] + @pegs)
    else panic("a notch has two pegs")
}

fn Kept.is_won(self, request: Request) -> Bool {
  @pegs.size == request.missing().size and count_pieces(@all_pegs(request)) == request.pieces
}

fn Kept.plant(edit self, tab: BrowserTab, request: Request, notch: Int) {
  if @pegs.size == request.missing().size { return }
  while marker_notch(tab) != notch + 1 { tab.press("right") }
  tab.press("space")
  if not @all_pegs(request).has(notch) { @pegs.push(notch) }
}

fn Kept.lift(edit self, tab: BrowserTab) {
  tab.press("backspace")
  if @pegs.pop() is not none { @stars = min(@stars, 2) }
}

fn Kept.start_over(edit self, tab: BrowserTab) {
  expect tab.is_disabled("Start over") == @pegs.is_empty()
  if @pegs.is_empty() { return }
  tab.click("Start over")
  @pegs = []
  @stars = min(@stars, 2)
}

fn Kept.take_hint(edit self, tab: BrowserTab, request: Request) {
  heard_before = live_texts(tab)
  has_hint = not tab.is_disabled("Hint")
  tab.press("h")
  hint: Int? = if has_hint { announced_ring(tab) - 1 } else { none }
  expect fair_hints(request, every_answer(request), @pegs, @rings).has(hint)
  ring = hint else return
  @rings.push(ring)
  @stars = 1

  // A region is read out only if it was there already, and its text has changed.
  news = "A ring marks notch {ring + 1}."
  expect live_texts(tab).has(news) and not heard_before.has(news)
  expect live_texts(tab).size == heard_before.size
}

fn Kept.expect_shown(self, tab: BrowserTab, request: Request) {
  (pegs, bare) = (@all_pegs(request), @rings.filter(ring => not @pegs.has(ring)))
  rings = if bare.is_empty() { "" } else { " Rings: {spoken(from_one(bare))}." }
  expect circle_of(tab)
    == "A circle of {pegs.rim.notches} notches. Pegs: {spoken(from_one(pegs.notches))}.{rings}"
  expect tab.count(css(".hint")) == @rings.size
}

test "each round keeps its pegs, rings and stars until it's won, whatever is done in two tabs" {
  set_time_limit(2m)
  var rng = random.new(each(0..8))
  tabs = [open_game(), open_game()]
  var rounds = Map<Place, Kept>(), place = Place.all[rng.below(3)], commission = 1, current = 0
  tabs[0].click("By hand")
  visit(tabs[0], place)
  for _ in 0..40 {
    step = if rng.below(3) == 0 { Step.plant } else { Step.all[rng.below(Step.all.size)] }
    if step == :leave { place = Place.all[rng.below(3)] }
    if step == :change_tab { current = 1 - current }
    (tab, request) = (tabs[current], request_at(place, commission))
    edit kept = rounds.get_or_insert(place, Kept {})
    notches = if rng.below(2) == 0 { request.missing() } else { request.answer.rim.all_notches() }
    match step {
      :plant => kept.plant(tab, request, notches[rng.below(notches.size)])
      :lift => kept.lift(tab)
      :start_over => kept.start_over(tab)
      :hint => kept.take_hint(tab, request)
      :leave | :change_tab => visit(tab, place)
      :reload => {
        tab.reload()
        visit(tab, place)
      }
    }

    wait(1s)
    if kept.is_won(request) {
      // Nor may a key that's pressed over the finished window reach the round after it.
      tab.press("h")
      kept = Kept {}
      if place == :endless {
        commission += 1
        go_on(tab)
      } else {
        tab.click("Play again")
        wait(1s)
      }
    }

    expect text_of(tab, "h2") == heading_at(place, commission)
    kept.expect_shown(tab, request_at(place, commission))
    expect place == :endless or stars_of(tab) == "{kept.stars} of 3 stars"
  }
}
