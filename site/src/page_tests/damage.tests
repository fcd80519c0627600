// Whatever happens to one saved entry, the others have to stay.
import test_tabs { BrowserTab, css }
import ../speaker { Speaker }
import ./helpers/opening { Silence, hexagon_link, link_to, open_game, open_game_after }
import ./helpers/playing { choose_tile, open_rim, plant }
import ./helpers/reading {
  circle_of, half_done_tiles, porch_tile, round_in, shelf_in, stars_of, stars_on, text_of, totals,
}
import ./helpers/saves { half_done_key, progress_key, shelf_key, sketchbook_key, store_commissions }

with test_tabs, Speaker = Silence {}

// Each is saved in place of its name in `records`, with `number` in place of its #.
table Entry        | number: Str | shape: Str {
  first_window     | "3"         | `{"notches":[0,2,5,7,10],"stars":#}`
  last_window      | "10"        | `{"notches":[0,2,4,6,8,#],"stars":2}`
  level_round      | "2"         | `{"notches":[0,3,6,9,#],"hints":[],"has_lifted":false}`
  finished_count   | "4"         | `#`
  small_circle     | "5"         | `{"pegs":{"rim":"twelve","notches":[1,#]}}`
  large_circle     | "7"         | `{"pegs":{"rim":"twenty_four","notches":[3]},"palette":#}`
  commission_round | "17"        | `{"notches":[0,16,7,8,11],"hints":[#],"has_lifted":false}`
  last_move        | `"Spokes"`  | `#`
}

const records: List<(Text, Text)> = [
  (
    progress_key,
    `{"wins":{"Doubling":first_window,"Honeycomb":last_window},"commissions":finished_count}`,
  ),
  (sketchbook_key, `{"sketches":[["twelve",small_circle],["twenty_four",large_circle]]}`),
  (
    half_done_key,
    `{"attempts":{"Spokes":level_round,"Commission 5":commission_round},"last_level":last_move}`,
  ),
]

type Damage = negative | huge | fraction | word | repeated_name | deep | emptied | nulled

fn damaged(entry: Entry, damage: Damage) -> Text {
  match damage {
    :negative => entry.shape.replace("#", "-1")
    :huge => entry.shape.replace("#", "1e999")
    :fraction => entry.shape.replace("#", "2.5")
    :word => entry.shape.replace("#", `"\ud800"`)
    :repeated_name => entry.shape.replace("#", `{"a":1,"a":2}`)
    :deep => entry.shape.replace("#", "[".repeat(200) + "]".repeat(200))
    :emptied => `{}`
    :nulled => "null"
  }
}

fn store_records(tab: BrowserTab, victim: Entry, damage: Damage) {
  for (key, record) in records {
    var text = copy record
    for entry in Entry.all {
      sound = entry.shape.replace("#", entry.number)
      text = text.replace(entry.name, if entry == victim { damaged(entry, damage) } else { sound })
    }

    tab.store(:local, key, text)
  }
}

fn gallery_stars(tab: BrowserTab, tile: Int) -> Text {
  tab.click("Gallery")
  stars_on(tab, porch_tile(tile))
}

fn heading_of(tab: BrowserTab, screen: Str) -> Text {
  tab.click(screen)
  text_of(tab, "h2")
}

fn pegs_on(tab: BrowserTab, rim: Int) -> Int {
  open_rim(tab, rim)
  tab.count(css(".peg"))
}

// An entry is either all there or fresh.
fn expect_entry(tab: BrowserTab, entry: Entry, is_kept: Bool) {
  match entry {
    :first_window => expect gallery_stars(tab, 1) == "{if is_kept { 3 } else { 0 }} of 3 stars"
    :last_window => expect gallery_stars(tab, 3) == "{if is_kept { 2 } else { 0 }} of 3 stars"
    :finished_count =>
      expect heading_of(tab, "Endless") == "Commission {if is_kept { 5 } else { 1 }}"
    :small_circle => expect pegs_on(tab, 12) == if is_kept { 2 } else { 0 }
    :large_circle => expect pegs_on(tab, 24) == if is_kept { 1 } else { 0 }
    :level_round => {
      choose_tile(tab, "Spokes")
      expect tab.count(css(".peg")) == if is_kept { 5 } else { 4 }
    }
    :commission_round => {
      // The round waits for its commission, even if the count was lost.
      store_commissions(tab, 4)
      expect heading_of(tab, "Endless") == "Commission 5"
      expect tab.count(css(".hint")) == if is_kept { 1 } else { 0 }
    }
    // The later saves have replaced it.
    :last_move => {}
  }
}

test "a damaged entry starts afresh, and the others stay through later saves" {
  set_time_limit(2m)
  victim = each(Entry.all)
  tab = open_game_after(1)
  store_records(tab, victim, each(Damage.all))
  plant(tab, [7])
  _ = pegs_on(tab, 18)
  plant(tab, [2])
  tab.reload()
  expect pegs_on(tab, 18) == 1 and gallery_stars(tab, 2) == "3 of 3 stars"
  for entry in Entry.all { expect_entry(tab, entry, entry != victim) }
}

test "a record that can't be read at all is set aside at the next save" {
  text = each(`{"wins":{"Doubling":`, `[]`, `{"wins":7,"sketches":7,"attempts":7}`)
  tab = open_game()
  for (key, _) in records { tab.store(:local, key, text) }
  tab.reload()
  plant(tab, [1, 2, 3, 4, 5])
  tab.click("Studio")
  plant(tab, [2])
  for (key, _) in records { expect tab.stored(:local, "{key}.unread") == text }
}

test "saved progress that can't be read starts the game afresh" {
  tab = open_game_after(3)
  tab.store(:local, progress_key, `{"wins":{"Doubling":{"stars":9}}}`)
  tab.reload()
  expect text_of(tab, "h2") == "Doubling"
}

test "a saved window that's ignored doesn't lend its stars to the next win" {
  tab = open_game()
  tab.store(:local, progress_key, `{"wins":{"Doubling":{"notches":[0],"stars":3}}}`)
  tab.reload()
  tab.click("Hint")
  plant(tab, [1, 2, 3, 4, 5])
  tab.click("Gallery")
  expect text_of(tab, "#star-total") == "1 of 93 stars"
}

const one_bad_window = """
  \{"commissions": 4, "wins": \{
    "Doubling": \{"notches": [0, 2, 5, 7, 10], "stars": 3},
    "The Surprise": \{"notches": [0, 2, 4, 7, 10, 6], "stars": 9},
    "Honeycomb": \{"notches": [0, 2, 4, 6, 8, 10], "stars": 2}
  }}
  """

test "a window with nine stars is lost, and the rest of the progress isn't" {
  tab = open_game()
  tab.store(:local, progress_key, one_bad_window)
  tab.reload()
  expect text_of(tab, "h2") == "The Surprise"
  tab.click("Endless")
  expect text_of(tab, "h2") == "Commission 5"
  expect totals(tab) == "2 of 31 windows, 5 of 93 stars"
  tab.click("Play")
  plant(tab, [7])
  tab.reload()
  expect totals(tab) == "3 of 31 windows, 8 of 93 stars"
}

const one_bad_circle = """
  \{"sketches": [
    ["twenty_four", \{"pegs": \{"rim": "twenty_four", "notches": [3, 3]}}],
    ["twelve", \{"pegs": \{"rim": "twelve", "notches": [1, 5]}}]
  ]}
  """

const one_bad_round = """
  \{"last_level": "Spokes", "attempts": \{
    "Spokes": \{"notches": [0, 3, 6, 9, 3], "hints": [], "has_lifted": true},
    "Honeycomb": \{"notches": [0, 2, 4, 6, 8, 9], "hints": [10], "has_lifted": false}
  }}
  """

test "a round and a studio circle that have a peg twice are lost, and nothing else is" {
  tab = open_game_after(2)
  tab.store(:local, half_done_key, one_bad_round)
  tab.store(:local, sketchbook_key, one_bad_circle)
  tab.reload()
  tab.click("Studio")
  expect circle_of(tab) == "A circle of 24 notches. Pegs: none."
  tab.click("12 notches")
  expect circle_of(tab) == "A circle of 12 notches. Pegs: 2, 6."
  expect totals(tab) == "2 of 31 windows, 6 of 93 stars" and half_done_tiles(tab) == ["Honeycomb"]
  for (level, pegs, stars) in [("Spokes", 4, 3), ("Honeycomb", 6, 1)] {
    choose_tile(tab, level)
    expect tab.count(css(".peg")) == pegs and stars_of(tab) == "{stars} of 3 stars"
  }
}

const rings_apart = """
  \{"attempts": \{
    "Spokes": \{"notches": [0, 3, 6, 9], "hints": [1, 2], "has_lifted": false},
    "Honeycomb": \{"notches": [0, 2, 4, 6, 8], "hints": [10], "has_lifted": false}
  }}
  """

test "a saved round whose rings no answer has together starts afresh, and the others stay" {
  tab = open_game()
  tab.store(:local, half_done_key, rings_apart)
  tab.reload()
  for (level, rings, earned) in [("Spokes", 0, 3), ("Honeycomb", 1, 1)] {
    choose_tile(tab, level)
    expect tab.count(css(".hint")) == rings and stars_of(tab) == "{earned} of 3 stars"
  }
}

test "a saved sketch is read only if it could have been made" {
  (rim, notches, pegs) = each(
    ("twenty_four", "0,23", 2),
    ("twenty_four", "3,3", 0),
    ("twenty_four", "0,24", 0),
    ("twenty_four", "0,1,2,3,4,5,6,7,8,9,10,11,12", 0),
    ("thirty", "0,29", 0),
  )

  tab = open_game()
  book = `{"sketches":[["twenty_four",{"pegs":{"rim":"RIM","notches":[NOTCHES]}}]]}`
  tab.store(:local, sketchbook_key, book.replace("RIM", rim).replace("NOTCHES", notches))
  tab.reload()
  tab.click("Studio")
  expect tab.count(css(".notch")) == 24 and tab.count(css(".peg")) == pegs
}

test "a damaged entry costs no other puzzle and no level, even after later saves" {
  tab = open_game_after(2)
  tab.visit(link_to("First", [1, 4, 7, 10], [2, 8]))
  plant(tab, [3, 9])
  tab.visit(link_to("Second", [1, 5, 7, 11], [4, 10]))
  tab.visit(hexagon_link())
  plant(tab, [4])
  [first, _, last] = (tab.stored(:local, shelf_key) else "").lines() else panic("not three lines")
  damaged = each("null", `{"puzzle":"1Wz`, `{"puzzle":7}`, "[".repeat(200) + "]".repeat(200))
  tab.store(:local, shelf_key, "{first}\n{damaged}\n{last}")
  tab.reload()
  tab.click("Hint")
  tab.reload()
  expect round_in(tab) == "Hexagon: 1, 4, 5, 7, 11. Rings: 10. 1 of 3 stars"
  expect shelf_in(tab) == ["Hexagon 30 pieces Half done", "First 30 pieces"]
  expect tab.count(css(".shelf .pane")) == 30 and totals(tab) == "2 of 31 windows, 6 of 93 stars"
}
