// Planting, glazing and erasing the studio's circles.
import random
import test_tabs { BrowserTab, css, wait }
import ../rules/rim { Rim }
import ../speaker { Speaker }
import ./helpers/notches { from_one, spoken }
import ./helpers/opening { Silence, open_game }
import ./helpers/playing { go_on, open_rim, plant }
import ./helpers/reading { circle_of, marker_notch, status_of, text_of }
import ./helpers/saves { sketchbook_key, sketchbook_with }

with test_tabs, Speaker = Silence {}

test "the studio counts any pegs, and glazes them on request" {
  tab = open_game()
  tab.click("Studio")
  expect tab.is_disabled("Lift")
  plant(tab, [1, 4, 7, 10, 13, 16, 19, 22])
  expect tab.texts(css(".figures dd")) == ["99", "88", "11"]
  expect tab.texts(css(".cost")) == ["−3"] and tab.count(css(".jewel")) == 9
  expect status_of(tab) == "There's room for 4 more pegs."
  tab.click("Glaze")
  expect tab.count(css(".pane")) == 88 and status_of(tab) == "A window of 88 pieces."
  tab.click("Glaze")
  tab.click("24 notches")
  expect tab.count(css(".pane")) == 0 and tab.count(css(".peg")) == 8
  tab.click("30 notches")
  expect tab.count(css(".notch")) == 30 and tab.count(css(".peg")) == 0
}

test "a twelfth peg glazes the studio's circle, and a lift opens it again" {
  tab = open_game()
  open_rim(tab, 12)
  plant(tab, from_one(Rim.twelve.all_notches()))
  expect tab.count(css(".pane")) == 456 and tab.is_disabled("Glaze")
  tab.click("Lift")
  expect status_of(tab) == "There's room for 1 more peg."
  tab.click("Glaze")
  go_on(tab)
  tab.click("Erase it")
  expect tab.count(css(".peg")) == 0
  tab.click("Gallery")
  expect text_of(tab, "h2") == "0 of 31 windows"
}

test "a studio window outlasts a reload, a look at another rim, and a press too many" {
  tab = open_game()
  tab.click("Studio")
  plant(tab, [1, 4, 7, 10, 13, 16])
  tab.click("Glaze")
  match each("reload", "rim", "press") {
    "reload" => tab.reload()
    "rim" => tab.click("30 notches")
    else => {
      go_on(tab)
      tab.press("escape")
    }
  }

  open_rim(tab, 24)
  expect status_of(tab) == "A window of 31 pieces."
}

test "a glazed window takes no move behind its question, and only a lift after it" {
  tab = open_game()
  tab.click("Studio")
  plant(tab, [1, 2, 3])
  tab.click("Glaze")
  wait(1s)
  tab.click("Start a new circle")
  for key in ["backspace", "escape"] { tab.press(key) }
  wait(1s)
  tab.press("h")
  tab.click(css(".wheel"))
  expect circle_of(tab).ends_with("Pegs: 1, 2, 3.") and status_of(tab) == "A window of 4 pieces."
  tab.press("backspace")
  expect circle_of(tab).ends_with("Pegs: 1, 2.")
  expect status_of(tab) == "There's room for 10 more pegs."
}

type Step = plant | lift | glaze | choose_rim | reload | look_away

data Circle { notches: List<Int> = [], is_glazed: Bool = false }

test "each rim keeps its pegs until they're lifted, whatever else is done" {
  set_time_limit(2m)
  var rng = random.new(each(0..8))
  tab = open_game()
  tab.click("By hand")
  tab.click("Studio")
  var circles = Map<Rim, Circle>(), rim = Rim.twenty_four
  for _ in 0..30 {
    step = if rng.below(3) == 0 { Step.plant } else { Step.all[rng.below(Step.all.size)] }
    if step == :choose_rim { rim = Rim.all[rng.below(Rim.all.size)] }
    edit circle = circles.get_or_insert(rim, Circle {})
    match step {
      :plant if circle.is_glazed => {
        tab.press("space")
        tab.press("escape")
      }
      :plant => {
        for _ in 0..rng.below(4) { tab.press("right") }
        notch = marker_notch(tab)
        tab.press("space")
        if not circle.notches.has(notch) { circle.notches.push(notch) }
      }
      :lift => {
        tab.press("backspace")
        _ = circle.notches.pop()
        circle.is_glazed = false
      }
      :glaze => {
        tab.click("Glaze")
        circle.is_glazed = not circle.is_glazed
      }
      :choose_rim => tab.click("{rim.notches} notches")
      :reload => tab.reload()
      :look_away => tab.click("Endless")
    }

    tab.click("Studio")
    wait(1s)
    expect circle_of(tab) == "A circle of {rim.notches} notches. Pegs: {spoken(circle.notches)}."
    expect (tab.count(css(".pane")) > 0) == circle.is_glazed
  }
}

test "two tabs plant in one circle, and each keeps to its own rim" {
  (first, second) = (open_game(), open_game())
  for tab in [first, second] { tab.click("Studio") }
  plant(first, [2])
  plant(second, [3, 2])
  expect status_of(second) == "That notch already has a peg."
  second.click("12 notches")
  plant(second, [6])
  plant(first, [21])
  expect circle_of(first) == "A circle of 24 notches. Pegs: 2, 3, 21."
  expect circle_of(second) == "A circle of 12 notches. Pegs: 6."
}

test "a window keeps its colors after a reload, and the next one has others" {
  tab = open_game()
  var fills = List<Text?>()
  for round in 0..3 {
    if round == 1 {
      go_on(tab)
      tab.click("Erase it")
    }

    if round == 2 { tab.reload() }
    tab.click("Studio")
    if round < 2 { tab.click("Glaze") }
    fills.push(tab.attribute(css(".pane"), "fill"))
  }

  expect fills[0] != fills[1] and fills[1] == fills[2]
}

const changed = "The circle has changed, so nothing was erased."

// The first tab is asking about a window of 1, 2 and 3 on the 24-notch rim.
fn ask_to_erase() -> (BrowserTab, BrowserTab) {
  (first, second) = (open_game(), open_game())
  for tab in [first, second] { tab.click("Studio") }
  plant(first, [1, 2, 3])
  first.click("Glaze")
  go_on(first)
  (first, second)
}

test "a yes doesn't erase pegs that another tab has planted since the question" {
  (first, second) = ask_to_erase()
  go_on(second)
  second.click("Erase it")
  wait(300ms)
  plant(second, [1, 5, 9, 13, 17, 21])
  first.click("Erase it")
  expect status_of(first) == changed
  for tab in [first, second, first, second] {
    expect circle_of(tab) == "A circle of 24 notches. Pegs: 1, 5, 9, 13, 17, 21."
    expect text_of(tab, "#pieces") == "30"
    tab.reload()
    tab.click("Studio")
  }
}

test "a yes still erases its window if another tab has only planted on another rim" {
  (first, second) = ask_to_erase()
  second.click("12 notches")
  plant(second, [4])
  first.click("Erase it")
  expect circle_of(first) == "A circle of 24 notches. Pegs: none."
  expect status_of(first) == "There's room for 12 more pegs."
  expect circle_of(second) == "A circle of 12 notches. Pegs: 4."
}

// The other tab leaves fewer pegs, more, others or the same. A tab that is frozen hears nothing of
// it.
test "a yes erases the rim just when it has the pegs that were asked about" {
  set_time_limit(2m)
  notches = each<List<Int>>([], [1, 2], [1, 2, 3], [3, 1, 2], [1, 2, 4], [1, 2, 3, 4], [8, 9, 10])
  book = sketchbook_with(:twenty_four, notches, is_glazed: each(true, false))
  (first, _) = ask_to_erase()
  first.store(:local, sketchbook_key, book, is_heard: each(true, false))
  first.click("Erase it")
  is_same = notches.sorted() == [1, 2, 3]
  expect (status_of(first) == changed) == not is_same
  expect first.count(css(".peg")) == if is_same { 0 } else { notches.size }
  if not is_same { expect first.stored(:local, sketchbook_key) == book }

  // The message goes with the next move.
  first.press("backspace")
  expect status_of(first).starts_with("There's room for")
}
