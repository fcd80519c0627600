// Choosing the total that a shared puzzle asks for.
import test_tabs { BrowserTab, css }
import ./making { copy_link, make }
import ./playing { Silence, all_saved, open_game, text_of }
import ./speaker { Speaker }

with test_tabs, Speaker = Silence {}

const field = "Pieces wanted"

// This is what the freehand window's link was before a total could be chosen.
const link_for_99 = "/#1WzI0LFswLDQsOCwxMiwxMywyMV0sWzEsMTddLCJVbnRpdGxlZCIsIiJd.d2902861"

fn make_freehand() -> BrowserTab {
  tab = open_game()
  make(tab, :twenty_four, [1, 2, 5, 9, 13, 14, 18, 22], [2, 18])
  tab
}

fn odds_in(tab: BrowserTab) -> Text { text_of(tab, "#odds").replace(" arrangements win", "") }

fn problem_in(tab: BrowserTab) -> Text { text_of(tab, "#total-problem") }

fn drawing_in(tab: BrowserTab) -> (Text, Text, Int) {
  (text_of(tab, ".choice"), text_of(tab, ".choice[aria-pressed=true]"), tab.count(css(".pane")))
}

test "the odds follow the total, and typing makes no move and changes no circle" {
  tab = make_freehand()
  before = all_saved(tab)
  expect tab.value(field) == "99" and odds_in(tab) == "92 of 153"
  for (total, odds) in [("98", "45 of 153"), ("97", "15 of 153"), ("96", "1 of 153")] {
    tab.type(field, total)
    expect odds_in(tab) == odds and problem_in(tab) == ""
    expect drawing_in(tab) == ("1|2|5|9|13|14|18|22", "2|18", 99)
  }

  for key in ["space", "h", "left", "right", "backspace", "backspace", "enter"] { tab.press(key) }
  expect tab.value(field) == "96" and tab.is_focused(field)
  tab.click("Back to the Studio")
  expect all_saved(tab) == before and text_of(tab, "#pieces") == "99"
  expect tab.name_of(css(".wheel")).ends_with("Pegs: 1, 2, 5, 9, 13, 14, 18, 22.")
}

test "the total stays through other choices and screens, until the circle changes" {
  tab = make_freehand()
  tab.type(field, "97")
  tab.type("Title", "Freehand")
  tab.click("Hide peg 22")
  expect tab.value(field) == "97" and odds_in(tab) == "72 of 969"
  before = tab.screen()
  for button in ["Gallery", "Studio", "Make a puzzle"] { tab.click(button) }
  expect tab.screen() == before and tab.value(field) == "97" and tab.value("Title") == "Freehand"
  tab.click("Hide peg 22")
  expect odds_in(tab) == "15 of 153"
  make(tab, :twelve, [1, 3, 5, 7, 9, 11], [])
  expect tab.value(field) == "30"
}

test "there's no link until the total is a number that some arrangement makes" {
  tab = make_freehand()
  no_odds = "Give a total to see how hard it is."
  cases: List<(Text, Text, Text)> = [
    ("", "It's empty. Type a number.", no_odds),
    ("  ", "It's empty. Type a number.", no_odds),
    ("abc", "That isn't a whole number in digits.", no_odds),
    ("97.5", "That isn't a whole number in digits.", no_odds),
    ("95", "No arrangement makes that total.", "0 of 153"),
    ("100", "No arrangement makes that total.", "0 of 153"),
    ("9".repeat(30), "No arrangement makes that total.", "0 of 153"),
  ]

  for (total, problem, odds) in cases {
    expect copy_link(tab) == link_for_99 and tab.is_visible("Link")
    tab.type(field, total)
    expect problem_in(tab) == problem and odds_in(tab) == odds
    expect tab.attribute(field, "aria-invalid") == "true"
    expect tab.is_disabled("Copy link") and not tab.is_visible("Link")
    tab.type(field, " 97 ")
    expect problem_in(tab) == "" and odds_in(tab) == "15 of 153" and not tab.is_visible("Link")
    tab.type(field, "99")
  }

  expect copy_link(tab) == link_for_99
}

test "bringing a peg back can put the total out of reach" {
  tab = make_freehand()
  tab.type(field, "96")
  _ = copy_link(tab)
  tab.click("Hide peg 18")
  expect tab.value(field) == "96" and odds_in(tab) == "0 of 17"
  expect tab.is_disabled("Copy link") and not tab.is_visible("Link")
  tab.click("Hide peg 2")
  expect odds_in(tab) == "Hide a peg to see how hard it is." and problem_in(tab) == ""
}
