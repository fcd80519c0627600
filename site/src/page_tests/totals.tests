// Choosing the total that a shared puzzle asks for.
import test_tabs { BrowserTab, css }
import ../speaker { Speaker }
import ./helpers/opening { Silence, open_game, open_link }
import ./helpers/playing { copy_link, make, make_freehand, plant }
import ./helpers/reading { circle_of, round_in, shelf_in, stars_of, stars_on, status_of, text_of }
import ./helpers/saves { all_saved }

with test_tabs, Speaker = Silence {}

const field = "Pieces wanted"

// This is what the freehand window's link was before a total could be chosen.
const link_for_99 = "/#1WzI0LFswLDQsOCwxMiwxMywyMV0sWzEsMTddLCJVbnRpdGxlZCIsIiJd.d2902861"

fn freehand_link(total: Str) -> Text {
  tab = open_game()
  make_freehand(tab)
  tab.type(field, total)
  copy_link(tab)
}

fn odds_in(tab: BrowserTab) -> Text { text_of(tab, "#odds").replace(" arrangements win", "") }

fn problem_in(tab: BrowserTab) -> Text { text_of(tab, "#total-problem") }

fn drawing_in(tab: BrowserTab) -> (Text, Text, Int) {
  (text_of(tab, ".choice"), text_of(tab, ".choice[aria-pressed=true]"), tab.count(css(".pane")))
}

test "the odds follow the total, and typing makes no move and changes no circle" {
  tab = open_game()
  make_freehand(tab)
  before = all_saved(tab)
  expect tab.value(field) == "99" and odds_in(tab) == "92 of 153"
  for (total, odds) in [("98", "45 of 153"), ("97", "15 of 153"), ("96", "1 of 153")] {
    tab.type(field, total)
    expect odds_in(tab) == odds and problem_in(tab) == ""
    expect drawing_in(tab) == ("1|2|5|9|13|14|18|22", "2|18", 99)
  }

  for key in ["space", "h", "left", "right", "backspace", "backspace", "enter"] { tab.press(key) }
  expect tab.value(field) == "96" and tab.is_focused(field)
  tab.click("Back to the Studio")
  expect all_saved(tab) == before and text_of(tab, "#pieces") == "99"
  expect circle_of(tab).ends_with("Pegs: 1, 2, 5, 9, 13, 14, 18, 22.")
}

test "the total stays through other choices and screens, until the circle changes" {
  tab = open_game()
  make_freehand(tab)
  tab.type(field, "97")
  tab.type("Title", "Freehand")
  tab.click("Hide peg 22")
  expect tab.value(field) == "97" and odds_in(tab) == "72 of 969"
  before = tab.screen()
  for button in ["Gallery", "Studio", "Make a puzzle"] { tab.click(button) }
  expect tab.screen() == before and tab.value(field) == "97" and tab.value("Title") == "Freehand"
  tab.click("Hide peg 22")
  expect odds_in(tab) == "15 of 153"
  make(tab, :twelve, [1, 3, 5, 7, 9, 11], [])
  expect tab.value(field) == "30"
}

test "there's no link until the total is a number that some arrangement makes" {
  tab = open_game()
  make_freehand(tab)
  no_odds = "Give a total to see how hard it is."
  cases: List<(Text, Text, Text)> = [
    ("", "It's empty. Type a number.", no_odds),
    ("  ", "It's empty. Type a number.", no_odds),
    ("abc", "That isn't a whole number in digits.", no_odds),
    ("97.5", "That isn't a whole number in digits.", no_odds),
    ("95", "No arrangement makes that total.", "0 of 153"),
    ("100", "No arrangement makes that total.", "0 of 153"),
    ("9".repeat(30), "No arrangement makes that total.", "0 of 153"),
  ]

  for (total, problem, odds) in cases {
    expect copy_link(tab) == link_for_99 and tab.is_visible("Link")
    tab.type(field, total)
    expect problem_in(tab) == problem and odds_in(tab) == odds
    expect tab.attribute(field, "aria-invalid") == "true"
    expect tab.is_disabled("Copy link") and not tab.is_visible("Link")
    tab.type(field, " 97 ")
    expect problem_in(tab) == "" and odds_in(tab) == "15 of 153" and not tab.is_visible("Link")
    tab.type(field, "99")
  }

  expect copy_link(tab) == link_for_99
}

test "bringing a peg back can put the total out of reach" {
  tab = open_game()
  make_freehand(tab)
  tab.type(field, "96")
  _ = copy_link(tab)
  tab.click("Hide peg 18")
  expect tab.value(field) == "96" and odds_in(tab) == "0 of 17"
  expect tab.is_disabled("Copy link") and not tab.is_visible("Link")
  tab.click("Hide peg 2")
  expect odds_in(tab) == "Hide a peg to see how hard it is." and problem_in(tab) == ""
}

test "a friend is asked for the chosen total, which the maker's own window misses" {
  friend = open_link(freehand_link("96"), browser: "friend")
  expect round_in(friend) == "Untitled: 1, 5, 9, 13, 14, 22. 3 of 3 stars"
  expect text_of(friend, "#wanted") == "96" and status_of(friend) == "2 pegs left to plant."
  plant(friend, [2, 18])
  expect text_of(friend, "#pieces") == "99"
  expect status_of(friend) == "That's 3 too many. More lines have to meet."
  friend.click("Start over")
  plant(friend, [12, 4])
  expect status_of(friend) == "Exactly 96. The window is finished!"
  expect shelf_in(friend) == ["Untitled 96 pieces"]
  expect stars_on(friend, ".shelf") == "2 of 3 stars"
}

test "hints are for the first answer clockwise, and any other answer wins too" {
  link = freehand_link("97")
  hinted = open_link(link, browser: "hinted")
  for rings in ["3", "3, 19"] {
    hinted.click("Hint")
    expect round_in(hinted) == "Untitled: 1, 5, 9, 13, 14, 22. Rings: {rings}. 1 of 3 stars"
  }

  fresh = open_link(link, browser: "fresh")
  plant(fresh, [6, 12])
  expect status_of(fresh) == "Exactly 97. The window is finished!"
  expect stars_of(fresh) == "3 of 3 stars"
}

test "another total is another puzzle, with its own tile and round" {
  friend = open_link(link_for_99, browser: "friend")
  plant(friend, [3])
  friend.visit(freehand_link("96"))
  expect round_in(friend) == "Untitled: 1, 5, 9, 13, 14, 22. 3 of 3 stars"
  for _ in 0..2 {
    expect shelf_in(friend) == ["Untitled 96 pieces", "Untitled 99 pieces Half done"]
    friend.reload()
  }
}

test "each total that's copied gets a tile on the maker's own shelf" {
  tab = open_game()
  make_freehand(tab)
  for total in ["99", "96", "97", "096"] {
    tab.type(field, total)
    _ = copy_link(tab)
  }

  expect shelf_in(tab) == ["Untitled 97 pieces", "Untitled 96 pieces", "Untitled 99 pieces"]
}

test "a total can be more than the window's" {
  tab = open_game()
  make(tab, :twelve, [1, 3, 5, 7, 9, 11], [3, 9])
  expect tab.value(field) == "30" and odds_in(tab) == "4 of 28"
  tab.type(field, "31")
  expect odds_in(tab) == "24 of 28"
  friend = open_link(copy_link(tab), browser: "friend")
  plant(friend, [3, 9])
  expect status_of(friend) == "That's 1 too few. Fewer lines have to meet."
  friend.click("Start over")
  plant(friend, [2, 4])
  expect status_of(friend) == "Exactly 31. The window is finished!"
}

test "twelve pegs on the largest rim can ask for a total that has one answer" {
  set_time_limit(2m)
  tab = open_game()
  make(tab, :thirty, [2, 3, 6, 10, 12, 13, 16, 20, 22, 23, 26, 30], [2, 12, 23])
  expect tab.value(field) == "556"
  tab.type(field, "537")
  expect odds_in(tab) == "1 of 1,330"
  friend = open_link(copy_link(tab), browser: "friend")
  plant(friend, [5, 8, 18])
  expect status_of(friend) == "Exactly 537. The window is finished!"
}
