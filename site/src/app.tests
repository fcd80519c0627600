import test_tabs { BrowserTab, css, open_tab, wait }
import ./rules/commission { Commission }
import ./playing {
  go_on, marker_notch, open_game, open_game_after, plant_at, status, text_of, wait_for_notch,
}

with test_tabs, Speaker = Silence {}

type Silence {}

Silence is Speaker {
  fn play(self, _pitch: F64, _delay: F64, _length: F64) {}
}

// The second level has pegs at 0, 2, 4, 7 and 10, and wants 31 pieces.
fn open_second_level() -> BrowserTab {
  tab = open_game()
  plant_at(tab, [0, 1, 2, 3, 4])
  go_on(tab)
  tab
}

test "the marker steps round the rim, and can be turned back" {
  tab = open_game()
  wait(1100ms)
  expect marker_notch(tab) == 3
  tab.press("left")
  wait(1440ms)
  expect marker_notch(tab) == 11
  tab.click("Clockwise")
  wait(360ms)
  expect marker_notch(tab) == 0
}

test "five pegs double the count to 16, which wins the first level" {
  tab = open_game()
  expect text_of(tab, "#wanted") == "16" and status(tab) == "5 pegs left to plant."
  for (notch, pieces, lines) in [(1, 1, 0), (3, 2, 1), (4, 4, 3), (8, 8, 6), (9, 16, 10)] {
    plant_at(tab, [notch])
    expect text_of(tab, "#pieces") == "{pieces}" and tab.count(css(".line")) == lines
  }

  expect status(tab) == "Exactly 16. The window is finished!"
}

fn number(tab: BrowserTab, selector: Str, name: Str) -> Int {
  (tab.attribute(css(selector), name)?.to_float() else panic("no {name}")).round().to_int_clamped()
}

test "pegs and lines are drawn where the marker was" {
  tab = open_game()
  plant_at(tab, [3])
  expect ["cx", "cy"].map(name => number(tab, ".peg", name)) == [100, 0]
  wait_for_notch(tab, 7)
  expect ["x1", "y1", "x2", "y2"].map(name => number(tab, ".preview", name)) == [-50, 87, 100, 0]
  tab.press("space")
  expect ["x1", "y1", "x2", "y2"].map(name => number(tab, ".line", name)) == [100, 0, -50, 87]
}

test "a second press at one notch plants nothing, and says why" {
  tab = open_game()
  plant_at(tab, [2, 2])
  expect tab.count(css(".peg")) == 1 and status(tab) == "That notch already has a peg."
  plant_at(tab, [3])
  expect status(tab) == "3 pegs left to plant."
}

test "the button plants as it goes down, and not again as it comes up" {
  tab = open_game()
  tab.hover("Plant a peg")
  tab.pointer_down()
  wait(1s)
  tab.pointer_up()
  expect tab.count(css(".peg")) == 1 and number(tab, ".peg", "cy") == -100
  tab.press_in("Plant a peg", "enter")
  expect tab.count(css(".peg")) == 2
  wait(1s)
  tab.click(css(".wheel"))
  expect tab.count(css(".peg")) == 3
}

test "Space still plants after another button has been clicked" {
  tab = open_game()
  tab.click("Gallery")
  tab.click("Play")
  plant_at(tab, [1, 2])
  tab.click("Lift")
  plant_at(tab, [5])
  tab.click("How to play")
  tab.click("Let's play")
  plant_at(tab, [7])
  expect tab.name_of(css(".wheel")) == "A circle of 12 notches. Pegs: 2, 6, 8."
}

test "Space presses a button that has been reached with the keyboard" {
  tab = open_game()
  plant_at(tab, [1])
  wait_for_notch(tab, 3)
  tab.press_in("Lift", "space")
  expect tab.count(css(".peg")) == 0 and tab.is_focused("Plant a peg")
}

test "a miss says how far off it is, and a lift gives another try" {
  tab = open_second_level()
  expect tab.is_disabled("Lift")
  plant_at(tab, [1])
  expect status(tab) == "That's 1 too few. Fewer lines have to meet."
  go_on(tab)
  expect text_of(tab, "#pieces") == "16"
  plant_at(tab, [6])
  expect status(tab) == "Exactly 31. The window is finished!" and not tab.is_visible("Lift")
  go_on(tab)
  plant_at(tab, [11])
  expect status(tab) == "That's 1 too many. More lines have to meet."
}

test "a double press on the last peg doesn't skip the finished window" {
  tab = open_game()
  plant_at(tab, [0, 1, 2, 3])
  wait_for_notch(tab, 4)
  tab.click(css(".wheel"))
  tab.press("space")
  expect text_of(tab, "h2") == "Doubling"
  go_on(tab)
  expect text_of(tab, "h2") == "The Surprise"
}

test "only a finished circle is colored, and it has a pane for each piece" {
  tab = open_second_level()
  plant_at(tab, [1])
  expect tab.count(css(".pane")) == 0
  go_on(tab)
  plant_at(tab, [6])
  expect tab.count(css(".pane")) == 31
}

test "a meeting is marked where it is, and its lost piece is accounted for" {
  tab = open_second_level()
  expect tab.texts(css(".tray li")) == ["1", "2", "4", "8", "16", "?"]
  expect text_of(tab, "#lost") == "0 goal 0" and tab.count(css(".jewel")) == 0

  // The lines 0-4, 2-7 and 3-10 then meet at (50, 50√3 - 100).
  plant_at(tab, [3])
  expect tab.texts(css(".tray li")) == ["1", "2", "4", "8", "16", "30"]
  expect text_of(tab, "#lost") == "1 goal 0" and text_of(tab, ".cost") == "−1"
  expect ["cx", "cy"].map(name => number(tab, ".jewel", name)) == [50, -13]
}

test "a lift costs one star, and a hint costs two and rings a notch of the answer" {
  tab = open_game_after(2)
  expect tab.name_of(css(".stars")) == "3 of 3 stars"
  plant_at(tab, [1])
  tab.press("backspace")
  expect tab.name_of(css(".stars")) == "2 of 3 stars"
  tab.click("Hint")
  expect tab.name_of(css(".stars")) == "1 of 3 stars" and tab.is_disabled("Hint")
  expect ["cx", "cy"].map(name => number(tab, ".hint", name)) == [-87, -50]
  expect status(tab) == "A dashed ring marks a notch in one answer."
}

test "a reload carries on from the first window that isn't finished" {
  tab = open_second_level()
  plant_at(tab, [1])
  tab.reload()
  expect text_of(tab, "h2") == "The Surprise" and text_of(tab, "#pieces") == "16"
}

test "saved progress that can't be read starts the game afresh" {
  tab = open_game_after(3)
  tab.store(:local, "thirty-one-slices.progress", `{"wins":{"Doubling":{"stars":9}}}`)
  tab.reload()
  expect text_of(tab, "h2") == "Doubling"
}

test "a near miss isn't a meeting, and is magnified" {
  tab = open_game_after(23)
  expect not tab.is_visible(css(".loupe"))
  plant_at(tab, [24])
  expect text_of(tab, "#pieces") == "31" and tab.count(css(".jewel")) == 0
  expect tab.is_visible(css(".loupe")) and tab.count(css(".near-miss")) == 1
  go_on(tab)
  plant_at(tab, [15])
  expect status(tab) == "Exactly 30. The window is finished!"
}

test "the page says as soon as too many pieces are lost" {
  tab = open_game_after(26)
  plant_at(tab, [2])
  expect status(tab) == "Too many lines meet already. Lift a peg."
}

test "the gallery shows the player's own windows, and adds up their stars" {
  tab = open_game_after(3)
  tab.click("Hint")
  plant_at(tab, [2, 8])
  tab.click("Gallery")
  expect text_of(tab, "h2") == "4 of 31 windows" and text_of(tab, "#star-total") == "10 of 93 stars"
  expect tab.count(css(".emblem .pane")) == 4
  expect tab.count(css(".tile .pane")) == 16 + 31 + 30 + 30
  expect tab.texts(css(".tile .muted"))[4..7] == ["30 pieces", "57 pieces", "55 pieces"]
  expect tab.name_of(css(".chapter-porch .tile:nth-child(4) .stars")) == "1 of 3 stars"
}

test "a visit to the gallery leaves the round as it was" {
  tab = open_game()
  plant_at(tab, [2])
  tab.click("Gallery")
  expect text_of(tab, "h2") == "0 of 31 windows"
  tab.press("backspace")
  wait(2s)
  tab.click("Play")
  expect marker_notch(tab) == 2 and tab.count(css(".peg")) == 1
}

test "any level can be chosen, and the last leads back to the first that's unfinished" {
  tab = open_game_after(1)
  tab.click("Gallery")
  tab.click(css(".chapter-west_front .tile"))
  expect text_of(tab, "#wanted") == "456" and tab.is_focused("Plant a peg")
  plant_at(tab, [2, 4, 8, 10, 14, 16, 20, 22])
  expect tab.count(css(".pane")) == 456 and text_of(tab, "#lost") == "106 goal 106"
  go_on(tab)
  expect text_of(tab, "h2") == "The Surprise"
}

test "two tabs keep each other's windows" {
  (first, second) = (open_game_after(1), open_game())
  second.click("Gallery")
  second.click(css(".chapter-porch .tile:nth-child(3)"))
  plant_at(second, [10])
  plant_at(first, [6])
  for tab in [first, second] {
    tab.click("Gallery")
    expect text_of(tab, "h2") == "3 of 31 windows"
  }
}

test "each pace has its own speed, and the choice is kept" {
  (pace, notch) = each(("By hand", 0), ("Slow", 3), ("Brisk", 5), ("Fast", 10))
  tab = open_game()
  tab.click(pace)
  tab.reload()
  wait(2s)
  expect marker_notch(tab) == notch
}

test "by hand, the arrows step the marker, and only they repeat when held" {
  tab = open_game()
  tab.click("By hand")
  tab.key_down("space")
  tab.key_down("left")
  tab.key_repeat("left")
  tab.key_repeat("space")
  expect marker_notch(tab) == 10
  expect tab.name_of(css(".wheel")) == "A circle of 12 notches. Pegs: 1."
}

test "a tap chooses its own notch by hand, and otherwise plants at the marker" {
  (pace, planted) = each(("By hand", 4), ("Slow", 1))
  tab = open_game()
  tab.click(pace)
  tab.finger_down(css(".wheel"), 104.0, 5.0)
  tab.cancel_touch()
  expect tab.name_of(css(".wheel")) == "A circle of 12 notches. Pegs: {planted}."
}

test "commissions follow one another, and a reload carries on from the next" {
  tab = open_game()
  tab.click("Endless")
  for number in 1..=8 {
    request = Commission(number).request
    expect text_of(tab, "h2") == "Commission {number}"
    expect text_of(tab, ".clue") == Commission(number).clue()
    plant_at(tab, request.missing())
    expect tab.count(css(".pane")) == request.pieces
      and text_of(tab, "#wanted") == "{request.pieces}"
    go_on(tab)
  }

  tab.reload()
  expect text_of(tab, "h2") == "Doubling"
  tab.click("Endless")
  expect text_of(tab, "h2") == "Commission 9"
}

test "a level and a commission each keep their own pegs, and the marker fits the rim" {
  tab = open_game_after(23)
  plant_at(tab, [20, 29])
  tab.click("Endless")
  expect tab.count(css(".notch")) == 12 and marker_notch(tab) == 0
  tab.click("Hint")
  tab.click("Play")
  expect tab.count(css(".peg")) == 6 and tab.count(css(".hint")) == 0
  tab.click("Endless")
  expect tab.count(css(".hint")) == 1
}

test "the studio counts any pegs, and glazes them on request" {
  tab = open_game()
  tab.click("Studio")
  expect tab.is_disabled("Lift")
  plant_at(tab, [0, 3, 6, 9, 12, 15, 18, 21])
  expect tab.texts(css(".figures dd")) == ["99", "88", "11"]
  expect tab.texts(css(".cost")) == ["−3"] and tab.count(css(".jewel")) == 9
  expect status(tab) == "There's room for 4 more pegs."
  tab.click("Glaze")
  expect tab.count(css(".pane")) == 88 and status(tab) == "A window of 88 pieces."
  tab.click("Glaze")
  tab.click("24 notches")
  expect tab.count(css(".pane")) == 0 and tab.count(css(".peg")) == 8
  tab.click("30 notches")
  expect tab.count(css(".notch")) == 30 and tab.count(css(".peg")) == 0
}

test "a twelfth peg glazes the studio's circle, and a lift opens it again" {
  tab = open_game()
  tab.click("Studio")
  tab.click("12 notches")
  plant_at(tab, List.filled_by(12, notch => notch))
  expect tab.count(css(".pane")) == 456 and tab.is_disabled("Glaze")
  tab.click("Lift")
  expect status(tab) == "There's room for 1 more peg."
  tab.click("Glaze")
  go_on(tab)
  expect tab.count(css(".peg")) == 0
  tab.click("Gallery")
  expect text_of(tab, "h2") == "0 of 31 windows"
}

test "a new player gets the help once, and the marker waits behind it" {
  tab = open_tab("/")
  expect tab.texts(css("dialog figcaption")) == ["1", "2", "4", "8", "16", "31", "30"]
  tab.press("space")
  wait(2s)
  tab.press("escape")
  expect marker_notch(tab) == 0 and tab.count(css(".peg")) == 0
  tab.reload()
  expect not tab.is_visible("Let's play")
  tab.click("How to play")
  expect tab.is_visible("Let's play")
}

test "a peg chimes, unless the sound has been turned off" {
  tab = open_game()
  plant_at(tab, [2])
  expect Speaker.play.calls.size == 1
  tab.click("Turn the sound off")
  tab.reload()
  plant_at(tab, [4])
  expect Speaker.play.calls.size == 1 and tab.is_visible("Turn the sound on")
}

test "on a phone, the request, the circle and the button all fit on the first screen" {
  set_time_limit(2m)
  tab = open_game_after(29)
  tab.resize(375, 667)
  for screen in ["Play", "Endless", "Studio"] {
    tab.click(screen)
    expect not tab.overflows_horizontally(css("html"))
    for part in ["#pieces", ".wheel", ".score [role=status]", "#main-button"] {
      box = tab.bounding_box(css(part))
      expect box.y >= 0.0 and box.y + box.height <= 667.0
    }
  }

  tab.click("Gallery")
  expect not tab.overflows_horizontally(css("html"))
}

test "no run of clicks, keys and reloads breaks the page" {
  set_time_limit(2m)
  tab = open_game()
  tab.click(each("Play", "Endless", "Studio"))
  tab.run_random_steps(60)
  expect tab.title() == "Thirty-One Slices"
}

test "playing a level again can win back its stars, and never loses them" {
  tab = open_game_after(2)
  for (takes_hint, total) in [(true, 7), (false, 9), (true, 9)] {
    if takes_hint { tab.press("h") }
    plant_at(tab, [10])
    tab.click("Gallery")
    expect text_of(tab, "#star-total") == "{total} of 93 stars"
    tab.click("Play")
    tab.click("Play again")
  }
}

test "a double press to go on doesn't plant a peg, but a quick lift and press does" {
  tab = open_game()
  plant_at(tab, [0, 1, 2, 3, 4])
  wait(1s)
  tab.double_click("Next window")
  expect text_of(tab, "h2") == "The Surprise" and tab.count(css(".peg")) == 5
  plant_at(tab, [1])
  tab.press("backspace")
  tab.press("space")
  expect tab.count(css(".peg")) == 6
}
