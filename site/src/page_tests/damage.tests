// Whatever happens to one saved entry, the others have to stay.
import test_tabs { BrowserTab, css }
import ../speaker { Speaker }
import ./helpers/opening { Silence, open_game, open_game_after }
import ./helpers/playing { choose_tile, open_rim, plant }
import ./helpers/reading { porch_tile, stars_on, text_of }
import ./helpers/saves { half_done_key, progress_key, sketchbook_key, store_commissions }

with test_tabs, Speaker = Silence {}

// Each is saved in place of its name in `records`, with `number` in place of its #.
table Entry        | number: Str | shape: Str {
  first_window     | "3"         | `{"notches":[0,2,5,7,10],"stars":#}`
  last_window      | "10"        | `{"notches":[0,2,4,6,8,#],"stars":2}`
  level_round      | "2"         | `{"notches":[0,3,6,9,#],"hints":[],"has_lifted":false}`
  finished_count   | "4"         | `#`
  small_circle     | "5"         | `{"pegs":{"rim":"twelve","notches":[1,#]}}`
  large_circle     | "7"         | `{"pegs":{"rim":"twenty_four","notches":[3]},"palette":#}`
  commission_round | "17"        | `{"notches":[0,16,7,8,11],"hints":[#],"has_lifted":false}`
  last_move        | `"Spokes"`  | `#`
}

const records: List<(Text, Text)> = [
  (
    progress_key,
    `{"wins":{"Doubling":first_window,"Honeycomb":last_window},"commissions":finished_count}`,
  ),
  (sketchbook_key, `{"sketches":[["twelve",small_circle],["twenty_four",large_circle]]}`),
  (
    half_done_key,
    `{"attempts":{"Spokes":level_round,"Commission 5":commission_round},"last_level":last_move}`,
  ),
]

type Damage = negative | huge | fraction | word | repeated_name | deep | emptied | nulled

fn damaged(entry: Entry, damage: Damage) -> Text {
  match damage {
    :negative => entry.shape.replace("#", "-1")
    :huge => entry.shape.replace("#", "1e999")
    :fraction => entry.shape.replace("#", "2.5")
    :word => entry.shape.replace("#", `"\ud800"`)
    :repeated_name => entry.shape.replace("#", `{"a":1,"a":2}`)
    :deep => entry.shape.replace("#", "[".repeat(200) + "]".repeat(200))
    :emptied => `{}`
    :nulled => "null"
  }
}

fn store_records(tab: BrowserTab, victim: Entry, damage: Damage) {
  for (key, record) in records {
    var text = copy record
    for entry in Entry.all {
      sound = entry.shape.replace("#", entry.number)
      text = text.replace(entry.name, if entry == victim { damaged(entry, damage) } else { sound })
    }

    tab.store(:local, key, text)
  }
}

fn gallery_stars(tab: BrowserTab, tile: Int) -> Text {
  tab.click("Gallery")
  stars_on(tab, porch_tile(tile))
}

fn heading_of(tab: BrowserTab, screen: Str) -> Text {
  tab.click(screen)
  text_of(tab, "h2")
}

fn pegs_on(tab: BrowserTab, rim: Int) -> Int {
  open_rim(tab, rim)
  tab.count(css(".peg"))
}

// An entry is either all there or fresh.
fn expect_entry(tab: BrowserTab, entry: Entry, is_kept: Bool) {
  match entry {
    :first_window => expect gallery_stars(tab, 1) == "{if is_kept { 3 } else { 0 }} of 3 stars"
    :last_window => expect gallery_stars(tab, 3) == "{if is_kept { 2 } else { 0 }} of 3 stars"
    :finished_count =>
      expect heading_of(tab, "Endless") == "Commission {if is_kept { 5 } else { 1 }}"
    :small_circle => expect pegs_on(tab, 12) == if is_kept { 2 } else { 0 }
    :large_circle => expect pegs_on(tab, 24) == if is_kept { 1 } else { 0 }
    :level_round => {
      choose_tile(tab, "Spokes")
      expect tab.count(css(".peg")) == if is_kept { 5 } else { 4 }
    }
    :commission_round => {
      // The round waits for its commission, even if the count was lost.
      store_commissions(tab, 4)
      expect heading_of(tab, "Endless") == "Commission 5"
      expect tab.count(css(".hint")) == if is_kept { 1 } else { 0 }
    }
    // The later saves have replaced it.
    :last_move => {}
  }
}

test "a damaged entry starts afresh, and the others stay through later saves" {
  set_time_limit(2m)
  victim = each(Entry.all)
  tab = open_game_after(1)
  store_records(tab, victim, each(Damage.all))
  plant(tab, [7])
  _ = pegs_on(tab, 18)
  plant(tab, [2])
  tab.reload()
  expect pegs_on(tab, 18) == 1 and gallery_stars(tab, 2) == "3 of 3 stars"
  for entry in Entry.all { expect_entry(tab, entry, entry != victim) }
}

test "a record that can't be read at all is set aside at the next save" {
  text = each(`{"wins":{"Doubling":`, `[]`, `{"wins":7,"sketches":7,"attempts":7}`)
  tab = open_game()
  for (key, _) in records { tab.store(:local, key, text) }
  tab.reload()
  plant(tab, [1, 2, 3, 4, 5])
  tab.click("Studio")
  plant(tab, [2])
  for (key, _) in records { expect tab.stored(:local, "{key}.unread") == text }
}
