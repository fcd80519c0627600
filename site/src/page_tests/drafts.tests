// Each rim has its own draft waiting in the maker.
import random
import test_tabs { css, wait }
import ../rules/rim { Rim }
import ../speaker { Speaker }
import ./helpers/opening { Silence, copied_hexagon_link, hexagon_link, open_game }
import ./helpers/playing { copy_link, make, open_maker, open_rim, plant }
import ./helpers/reading { draft_in, text_of }

with test_tabs, Speaker = Silence {}

test "a draft waits while one is made on another rim, until its own circle changes or a reload" {
  tab = open_game()
  open_rim(tab, 24)
  plant(tab, [1, 2, 5, 9, 13, 14, 18, 22])
  for button in ["Make a puzzle", "Hide peg 2", "Hide peg 18"] { tab.click(button) }
  tab.type("Pieces wanted", "97")
  tab.type("Title", "Rose")
  tab.type("Clue", "Think thirds")
  rose = copy_link(tab)
  open_rim(tab, 12)
  plant(tab, [1, 3, 5, 7, 9, 11])
  tab.click("Make a puzzle")
  expect draft_in(tab) == ["", "30", "", ""]
  for button in ["Hide peg 3", "Hide peg 9"] { tab.click(button) }
  tab.type("Title", "Hexagon")
  for _ in 0..2 {
    open_maker(tab, 24)
    expect draft_in(tab) == ["2|18", "97", "Rose", "Think thirds"] and copy_link(tab) == rose
    expect text_of(tab, "#odds") == "15 of 153 arrangements win"
    open_maker(tab, 12)
    expect draft_in(tab) == ["3|9", "30", "Hexagon", ""]
    expect text_of(tab, "#odds") == "4 of 28 arrangements win"
    expect copy_link(tab) == copied_hexagon_link
  }

  open_rim(tab, 12)
  plant(tab, [2])
  pieces = text_of(tab, "#pieces")
  tab.click("Make a puzzle")
  expect draft_in(tab) == ["", pieces, "", ""]
  open_maker(tab, 24)
  expect draft_in(tab) == ["2|18", "97", "Rose", "Think thirds"]
  expect text_of(tab, "#odds") == "15 of 153 arrangements win"
  tab.reload()
  open_maker(tab, 24)
  expect draft_in(tab) == ["", "99", "", ""]
}

test "a draft keeps its pegs whatever another tab does, and waits until the circle changes" {
  (tab, other) = (open_game(), open_game())
  make(tab, :twelve, [1, 3, 5, 7, 9, 11], [3, 9])
  tab.type("Title", "Hexagon")
  tab.click("Studio")
  tab.click("Make a puzzle")
  open_rim(other, 12)
  other.click("Lift")
  wait(1s)
  expect copy_link(tab) == hexagon_link()
  plant(other, [12])
  tab.click("Studio")
  tab.click("Make a puzzle")
  expect text_of(tab, ".choice[aria-pressed=false]") == "1|3|5|7|9|12" and tab.value("Title") == ""
}

test "a draft outlasts lifting a peg and putting it back, but not a change in the pegs' order" {
  warning = "Only three can be hidden. Bring one back first."
  tab = open_game()
  open_rim(tab, 12)
  plant(tab, [1, 3, 5, 7, 9, 11])
  tab.click("Make a puzzle")
  for notch in [1, 3, 5, 7] { tab.click("Hide peg {notch}") }
  tab.type("Title", "A")
  expect text_of(tab, "#odds") == "14 of 84 arrangements win" and tab.is_visible(warning)
  cases: List<(List<Int>, Text, Text)> = [([11], "1|3|5", "A"), ([11, 9], "", "")]
  for (replanted, hidden, title) in cases {
    tab.click("Back to the Studio")
    wait(1s)
    for _ in replanted { tab.click("Lift") }
    plant(tab, replanted)
    tab.click("Make a puzzle")
    expect draft_in(tab) == [hidden, "30", title, ""] and not tab.is_visible(warning)
  }
}

type Step = hide | type_total | type_title | type_clue | change_circle

test "each rim's maker is as it was left, whatever is done on the others" {
  set_time_limit(2m)
  var rng = random.new(each(0..4))
  tab = open_game()
  tab.click("Fast")
  for rim in Rim.all {
    open_rim(tab, rim.notches)
    plant(tab, [1, 3, 5, 7, 9, 11])
  }

  var left = Map<Rim, List<Text>>()
  for i in 0..30 {
    (rim, step) = (Rim.all[rng.below(Rim.all.size)], Step.all[rng.below(Step.all.size)])
    open_rim(tab, rim.notches)
    if step == :change_circle {
      if tab.count(css(".peg")) > 6 { tab.click("Lift") } else { plant(tab, [2]) }
      _ = left.swap_remove(rim)
    }

    fresh: List<Text> = ["", text_of(tab, "#pieces"), "", ""]
    tab.click("Make a puzzle")
    expect draft_in(tab) == (left.get(rim) else fresh)
    match step {
      :hide => tab.click("Hide peg {1 + 2 * rng.below(2)}")
      :type_total => tab.type("Pieces wanted", "{i}")
      :type_title => tab.type("Title", "T{i}")
      :type_clue => tab.type("Clue", "C{i}")
      :change_circle => {}
    }

    left[rim] = draft_in(tab)
  }
}
