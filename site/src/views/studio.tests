import test_tabs { css, wait }
import ../playing { Silence, go_on, marker_notch, open_game, plant_at, status_of, text_of }
import ../speaker { Speaker }

with test_tabs, Speaker = Silence {}

test "the studio counts any pegs, and glazes them on request" {
  tab = open_game()
  tab.click("Studio")
  expect tab.is_disabled("Lift")
  plant_at(tab, [0, 3, 6, 9, 12, 15, 18, 21])
  expect tab.texts(css(".figures dd")) == ["99", "88", "11"]
  expect tab.texts(css(".cost")) == ["−3"] and tab.count(css(".jewel")) == 9
  expect status_of(tab) == "There's room for 4 more pegs."
  tab.click("Glaze")
  expect tab.count(css(".pane")) == 88 and status_of(tab) == "A window of 88 pieces."
  tab.click("Glaze")
  tab.click("24 notches")
  expect tab.count(css(".pane")) == 0 and tab.count(css(".peg")) == 8
  tab.click("30 notches")
  expect tab.count(css(".notch")) == 30 and tab.count(css(".peg")) == 0
}

test "a twelfth peg glazes the studio's circle, and a lift opens it again" {
  tab = open_game()
  tab.click("Studio")
  tab.click("12 notches")
  plant_at(tab, List.filled_by(12, notch => notch))
  expect tab.count(css(".pane")) == 456 and tab.is_disabled("Glaze")
  tab.click("Lift")
  expect status_of(tab) == "There's room for 1 more peg."
  tab.click("Glaze")
  go_on(tab)
  expect tab.count(css(".peg")) == 0
  tab.click("Gallery")
  expect text_of(tab, "h2") == "0 of 31 windows"
}

test "a studio window outlasts a reload, a look at another rim, and a press too many" {
  tab = open_game()
  tab.click("Studio")
  plant_at(tab, [0, 3, 6, 9, 12, 15])
  tab.click("Glaze")
  match each("reload", "rim", "press") {
    "reload" => tab.reload()
    "rim" => tab.click("30 notches")
    else => {
      go_on(tab)
      tab.press("escape")
    }
  }

  tab.click("Studio")
  tab.click("24 notches")
  expect status_of(tab) == "A window of 31 pieces."
}

type Move = plant(steps: u8) | lift | glaze | choose(Rim) | reload | look_away

data Circle { notches: List<Int> = [], is_glazed: Bool = false }

test "each rim keeps its pegs until they're lifted, whatever else is done" (moves: [Move; 10]) {
  set_time_limit(2m)
  tab = open_game()
  tab.click("By hand")
  tab.click("Studio")
  var circles = Map<Rim, Circle>(), rim = Rim.twenty_four
  for move in moves {
    if move is :choose(other) { rim = other }
    edit circle = circles.get_or_insert(rim, Circle {})
    match move {
      :plant(_) if circle.is_glazed => {
        tab.press("space")
        tab.press("escape")
      }
      :plant(steps) => {
        for _ in 0..steps % 4 { tab.press("right") }
        notch = marker_notch(tab)
        tab.press("space")
        if not circle.notches.has(notch) { circle.notches.push(notch) }
      }
      :lift => {
        tab.press("backspace")
        _ = circle.notches.pop()
        circle.is_glazed = false
      }
      :glaze => {
        tab.click("Glaze")
        circle.is_glazed = not circle.is_glazed
      }
      :choose(_) => tab.click("{rim.notches} notches")
      :reload => tab.reload()
      :look_away => tab.click("Endless")
    }

    tab.click("Studio")
    wait(1s)
    pegs = circle.notches.sorted().map(notch => "{notch + 1}").join(", ")
    expect tab.name_of(css(".wheel"))
      == "A circle of {rim.notches} notches. Pegs: {if pegs.is_empty() { "none" } else { pegs }}."
    expect (tab.count(css(".pane")) > 0) == circle.is_glazed
  }
}
