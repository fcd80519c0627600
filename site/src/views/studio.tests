import test_tabs { css }
import ../playing { Silence, go_on, open_game, plant_at, status_of, text_of }
import ../speaker { Speaker }

with test_tabs, Speaker = Silence {}

test "the studio counts any pegs, and glazes them on request" {
  tab = open_game()
  tab.click("Studio")
  expect tab.is_disabled("Lift")
  plant_at(tab, [0, 3, 6, 9, 12, 15, 18, 21])
  expect tab.texts(css(".figures dd")) == ["99", "88", "11"]
  expect tab.texts(css(".cost")) == ["−3"] and tab.count(css(".jewel")) == 9
  expect status_of(tab) == "There's room for 4 more pegs."
  tab.click("Glaze")
  expect tab.count(css(".pane")) == 88 and status_of(tab) == "A window of 88 pieces."
  tab.click("Glaze")
  tab.click("24 notches")
  expect tab.count(css(".pane")) == 0 and tab.count(css(".peg")) == 8
  tab.click("30 notches")
  expect tab.count(css(".notch")) == 30 and tab.count(css(".peg")) == 0
}

test "a twelfth peg glazes the studio's circle, and a lift opens it again" {
  tab = open_game()
  tab.click("Studio")
  tab.click("12 notches")
  plant_at(tab, List.filled_by(12, notch => notch))
  expect tab.count(css(".pane")) == 456 and tab.is_disabled("Glaze")
  tab.click("Lift")
  expect status_of(tab) == "There's room for 1 more peg."
  tab.click("Glaze")
  go_on(tab)
  expect tab.count(css(".peg")) == 0
  tab.click("Gallery")
  expect text_of(tab, "h2") == "0 of 31 windows"
}

test "a studio window outlasts a reload, a look at another rim, and a press too many" {
  tab = open_game()
  tab.click("Studio")
  plant_at(tab, [0, 3, 6, 9, 12, 15])
  tab.click("Glaze")
  match each("reload", "rim", "press") {
    "reload" => tab.reload()
    "rim" => tab.click("30 notches")
    else => {
      go_on(tab)
      tab.press("escape")
    }
  }

  tab.click("Studio")
  tab.click("24 notches")
  expect status_of(tab) == "A window of 31 pieces."
}
