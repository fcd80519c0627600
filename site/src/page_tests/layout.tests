// Where things go at each size of window, and that a round fits the first screen of a phone.
import random
import test_tabs { BoundingBox, BrowserTab, css, open_blank_tab, wait }
import ../rules/levels { levels }
import ../speaker { Speaker }
import ./helpers/opening { Silence, copied_hexagon_link, link_to, open_game, open_game_after }
import ./helpers/playing { choose_tile, copy_link, make, make_freehand, plant, wait_for_notch }
import ./helpers/reading { is_in_sight, page_top, status_of, text_of }

with test_tabs, Speaker = Silence {}

// `circle` is the least width that the circle may have there.
data Phone { width: Int, height: Int, circle: Int = 220 }

fn expect_fit(tab: BrowserTab, phone: Phone) {
  for part in ["h2", ".figures", ".wheel", "#main-button"] {
    box = tab.bounding_box(css(part))
    expect box.x >= 0.0 and box.x + box.width <= F64(phone.width)
    expect is_in_sight(tab, part, phone.height)
  }

  expect tab.bounding_box(css(".wheel")).width >= F64(phone.circle)
  expect not tab.overflows_horizontally(css("html, .masthead, .brief, .figures, .controls"))
  boxes = tab.bounding_boxes(
    css("h1, button, .brief > p, h2, .stars, dt, dd, .tray li, [role=status], .wheel, .loupe")
  )

  expect overlapping(boxes) is none
}

fn overlapping(boxes: [BoundingBox]) -> (BoundingBox, BoundingBox)? {
  for i, box in boxes {
    if boxes[..i].first_where(other => other.overlaps(box)) is some(other) { return (other, box) }
  }

  none
}

test "a newcomer on a phone that's held sideways sees a link's whole round, and wins it there" {
  set_time_limit(2m)
  tab = open_blank_tab()
  tab.add_touch_screen()
  tab.resize(667, 375)
  tab.visit(copied_hexagon_link)
  tab.tap("Let's play")
  expect text_of(tab, "h2") == "Hexagon" and text_of(tab, "#wanted") == "30"
  for (notch, target) in [(3, css(".wheel")), (9, css("#main-button"))] {
    wait_for_notch(tab, notch)
    expect_fit(tab, Phone { width: 667, height: 375 })
    tab.tap(target)
  }

  expect status_of(tab) == "Exactly 30. The window is finished!"
  expect page_top(tab) == 0.0
}

const phones: List<Phone> = [
  Phone { width: 667, height: 375 },
  Phone { width: 640, height: 360 },
  Phone { width: 320, height: 568 },
  Phone { width: 360, height: 640, circle: 279 },
  Phone { width: 740, height: 360, circle: 279 },
]

test "every level, the first commission and the studio fit each small phone" {
  set_time_limit(3m)
  phone = each(phones)
  tab = open_game()
  tab.resize(phone.width, phone.height)
  for screen in ["Endless", "Studio"] {
    tab.click(screen)
    expect_fit(tab, phone)
  }

  for level in levels {
    tab.click("Gallery")
    tab.click(css(".tile", showing: level.name))
    expect text_of(tab, "h2") == level.name
    expect_fit(tab, phone)
  }
}

// README.md promises every window that's at least as large as one of these.
const smallest: List<Phone> = [Phone { width: 320, height: 568 }, Phone { width: 640, height: 360 }]

// These have the most words, and the widest figures.
const fullest: List<Text> = ["The Surprise", "A Hair's Breadth", "The Great Rose", "Studio", "link"]

test "a round fits any window that's large enough, whatever its status says" {
  set_time_limit(3m)
  name = each(fullest)
  var rng = random.new(name.size)
  tab = open_game()
  tab.set_reduced_motion(true)
  tab.click("By hand")
  match name {
    "Studio" => tab.click(name)
    "link" => tab.visit(
      link_to(
        "Happy birthday, Mom!",
        [1, 5, 7, 11],
        [3, 9],
        clue: "Look for somewhere that makes three lines meet in the middle",
      )
    )
    else => choose_tile(tab, name)
  }

  // They take a hint, and then plant pegs that are likely to miss.
  for keys in ["h", "right space", "right space right space right space"] {
    for key in keys.split(' ') {
      wait(1s)
      tab.press(key)
    }

    for least in smallest {
      for most in [1, 60, 250, 500] {
        phone = Phone {
          width: least.width + rng.below(most),
          height: least.height + rng.below(most),
        }

        tab.resize(phone.width, phone.height)
        expect_fit(tab, phone)
      }
    }
  }
}

test "a larger window keeps its larger circle" {
  set_time_limit(2m)
  tab = open_game()
  for (width, height, circle) in [
    (375, 667, 307), (414, 800, 389), (700, 600, 256), (800, 390, 336), (1280, 800, 704),
  ] {
    tab.resize(width, height)
    expect_fit(tab, Phone { width, height, circle })
  }
}

test "on a phone, the request, the circle and the button all fit on the first screen" {
  set_time_limit(2m)
  tab = open_game_after(29)
  tab.resize(375, 667)
  for screen in ["Play", "Endless", "Studio"] {
    tab.click(screen)
    expect not tab.overflows_horizontally(css("html"))
    for part in ["#pieces", ".wheel", ".score [role=status]", "#main-button"] {
      expect is_in_sight(tab, part, 667)
    }
  }

  tab.click("Gallery")
  expect not tab.overflows_horizontally(css("html"))
}

test "on a phone that's held sideways, the circle and the controls fit on the screen" {
  set_time_limit(2m)
  tab = open_game_after(1)
  tab.resize(800, 390)
  for screen in ["Play", "Endless", "Studio"] {
    tab.click(screen)
    expect not tab.overflows_horizontally(css("html"))
    for part in [".wheel", "#main-button", ".aids"] { expect is_in_sight(tab, part, 390) }
  }
}

test "on a desktop, the pace buttons fill their row" {
  set_time_limit(2m)
  tab = open_game()
  for width in [900, 1280, 1920] {
    tab.resize(width, 800)
    (paces, row) = (tab.bounding_box(css(".aids .segmented")), tab.bounding_box(css(".controls")))
    expect paces.x == row.x and paces.width == row.width
  }
}

test "on a phone, neighboring pegs can each be tapped, and the longest words fit" {
  set_time_limit(2m)
  (width, height) = each((375, 667), (800, 390))
  tab = open_game()
  tab.resize(width, height)
  make(tab, :thirty, [3, 4, 5, 6, 7, 16], [])
  for notch in [4, 5, 6] { tab.tap("Hide peg {notch}") }
  expect text_of(tab, ".choice[aria-pressed=true]") == "4|5|6"
  tab.paste("Title", "W".repeat(40))
  tab.paste("Clue", "n".repeat(120))
  link = copy_link(tab)
  expect not tab.overflows_horizontally(css("html"))
  tab.visit(link)
  button = tab.bounding_box("Plant a peg")
  expect page_top(tab) == 0.0 and button.y + button.height <= F64(height)
  expect not tab.overflows_horizontally(css("html"))
  tab.click("Gallery")
  expect not tab.overflows_horizontally(css("html"))
}

test "on a phone, the total and its message share a row on the first screen, and nothing moves" {
  set_time_limit(2m)
  (width, height) = each((375, 667), (800, 390))
  tab = open_game()
  make_freehand(tab)
  tab.resize(width, height)
  button = tab.bounding_box("Copy link")
  for total in ["", "97.5", "9".repeat(30)] {
    tab.type("Pieces wanted", total)
    (input, problem) = (tab.bounding_box("Pieces wanted"), tab.bounding_box(css("#total-problem")))
    expect input.x + input.width < problem.x and problem.y < input.y + input.height
    expect tab.bounding_box("Copy link") == button and not tab.overflows_horizontally(css("html"))
    odds = tab.bounding_box(css("#odds"))
    expect odds.y + odds.height <= F64(height)
  }
}

test "the maker has the studio's circle where it was, unless the window is too narrow for that" {
  set_time_limit(2m)
  (width, height, in_studio, in_maker) =
    each((1280, 800, 704, 704), (740, 360, 280, 280), (667, 375, 276, 320), (375, 667, 307, 320))

  tab = open_game()
  tab.resize(width, height)
  tab.click("Studio")
  plant(tab, [1, 2, 3, 4, 5, 6])
  (before, title_before) = (tab.bounding_box(css(".wheel")), tab.bounding_box(css("h2")))
  tab.click("Make a puzzle")
  wait(1s)
  (after, title) = (tab.bounding_box(css(".window")), tab.bounding_box(css("h2")))
  expect before.width.round() == F64(in_studio) and after.width.round() == F64(in_maker)
  expect (before.x + before.width < title_before.x) == (width > height)
  if in_studio == in_maker {
    expect (after.x.round(), after.y.round()) == (before.x.round(), before.y.round())
  } else {
    expect after.y > title.y + title.height
  }
}
