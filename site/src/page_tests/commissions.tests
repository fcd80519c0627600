// Endless, and its commissions.
import test_tabs { css }
import ../rules/commission { Commission }
import ../speaker { Speaker }
import ./helpers/opening { Silence, open_game }
import ./helpers/playing { go_on, plant, win_commission }
import ./helpers/reading { circle_of, text_of }
import ./helpers/saves { store_commissions }

with test_tabs, Speaker = Silence {}

test "commissions follow one another, and a reload carries on from the next" {
  tab = open_game()
  tab.click("Endless")
  for number in 1..=8 {
    request = Commission(number).request
    expect text_of(tab, "h2") == "Commission {number}"
    expect text_of(tab, ".clue") == Commission(number).clue()
    win_commission(tab, number)
    expect tab.count(css(".pane")) == request.pieces
      and text_of(tab, "#wanted") == "{request.pieces}"
    go_on(tab)
  }

  tab.reload()
  expect text_of(tab, "h2") == "Doubling"
  tab.click("Endless")
  expect text_of(tab, "h2") == "Commission 9"
}

test "Commission 12 is the same request for players who come to it in different ways" {
  tab = open_game()
  finished = each(10, 11)
  store_commissions(tab, finished)
  tab.reload()
  tab.click("Endless")
  if finished == 10 {
    win_commission(tab, 11)
    go_on(tab)
  }

  expect text_of(tab, "h2") == "Commission 12" and text_of(tab, "#wanted") == "30"
  expect circle_of(tab) == "A circle of 30 notches. Pegs: 6, 15, 21, 24, 30."
  expect text_of(tab, ".clue") == "One answer has two mirrors, at right angles to each other."
}

test "a commission that's finished late doesn't take back what another tab has finished" {
  (behind, ahead) = (open_game(), open_game())
  for tab in [behind, ahead] { tab.click("Endless") }
  for number in 1..=3 {
    win_commission(ahead, number)
    go_on(ahead)
  }

  win_commission(behind, 1)
  expect text_of(behind, "h2") == "Commission 1" and behind.is_visible("Next window")
  for tab in [behind, ahead] {
    tab.reload()
    tab.click("Endless")
    expect text_of(tab, "h2") == "Commission 4"
  }
}

test "a missed commission isn't finished" {
  tab = open_game()
  tab.click("Endless")
  plant(tab, [2, 9])
  expect text_of(tab, "#pieces") == "31"
  tab.reload()
  tab.click("Endless")
  expect text_of(tab, "h2") == "Commission 1"
}

test "a tab that's behind leaves the current commission's round alone, and then joins it" {
  (behind, ahead) = (open_game(), open_game())
  for tab in [behind, ahead] { tab.click("Endless") }
  for number in 1..=2 {
    win_commission(ahead, number)
    go_on(ahead)
  }

  ahead.click("Hint")
  if each(true, false) {
    plant(behind, [9, 10])
    go_on(behind)
  } else {
    behind.click("Endless")
  }

  for tab in [behind, ahead] {
    expect text_of(tab, "h2") == "Commission 3" and tab.count(css(".hint")) == 1
  }
}
