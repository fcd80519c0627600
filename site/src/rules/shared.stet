// A puzzle that one player sets for another. These types hold only what the studio can make.
import unicode
import ./link
import ./pegs { Pegs }
import ./request { Request }
import ./rim { Rim }
import ./sketch { most_pegs }

pub const fewest_pegs = 6
pub const most_hidden = 3
pub const longest_title = 40
pub const longest_clue = 120
pub const untitled = "Untitled"

// A letter can carry any number of accents, so without this one link could fill the browser's
// storage. The longest emoji has 35.
const bytes_per_character = 64

// Which pegs are given, and which are hidden. Both lists run clockwise from the top, so the same
// puzzle has the same layout, whatever order its pegs were planted in.
pub type Layout {
  pub readonly rim: Rim,
  pub readonly given: List<Int>,
  pub readonly hidden: List<Int>,
}
  claim can_be_made(@rim, @given, @hidden)
  claim @given == @given.sorted() and @hidden == @hidden.sorted()

pub spec fn can_be_made(rim: Rim, given: [Int], hidden: [Int]) -> Bool {
  6 <= given.size + hidden.size <= 12
    and 1 <= hidden.size <= 3
    and (every i, notch in given { rim.has(notch) and not given[..i].has(notch) })
    and (every i, notch in hidden { rim.has(notch) and not hidden[..i].has(notch) })
    and every notch in hidden { not given.has(notch) }
}

pub fn Layout.at(rim: Rim, given: [Int], hidden: [Int]) -> Layout? {
  claim (result is not none) == can_be_made(rim, given, hidden)
  claim if result is some(layout) {
    layout.rim == rim and layout.given == given.sorted() and layout.hidden == hidden.sorted()
  }

  pegs = try Pegs.at(rim, given + hidden)
  if not (fewest_pegs <= pegs.size() <= most_pegs and 1 <= hidden.size <= most_hidden) {
    return none
  }

  Layout { rim, given: given.sorted(), hidden: hidden.sorted() }
}

pub fn Layout.request(self) -> Request {
  claim result.answer.rim == @rim and result.answer.notches == @given + @hidden
  claim result.given == @given.size and not result.has_one_answer
  claim never panics

  Request(Pegs.at(@rim, @given + @hidden) else panic("a layout repeats a notch"), @given.size)
}

pub type SharedPuzzle {
  pub readonly layout: Layout,
  pub readonly title: Text,
  pub readonly clue: Text,
}
  claim are_allowed(@title, @clue)

// It's saved as its link's code, so that damage can't turn it into another puzzle.
pub SharedPuzzle is Shown, FromText {
  fn text(self) -> Text { link.code_for(self) }
  fn read(text: Str) -> SharedPuzzle? { link.puzzle_in(text) }
}

pub fn SharedPuzzle.from(layout: Layout, title: Str, clue: Str) -> SharedPuzzle? {
  claim (result is not none) == are_allowed(title, clue)
  claim if result is some(puzzle) {
    puzzle.layout == layout and puzzle.title == title and puzzle.clue == clue
  }

  if are_allowed(title, clue) { SharedPuzzle { layout, title, clue } } else { none }
}

pub fn are_allowed(title: Str, clue: Str) -> Bool {
  fits(title, longest_title) and not looks_blank(title) and fits(clue, longest_clue)
}

// Whether it's one line of up to `most` characters. They're counted as a reader would, so a flag or
// a letter with its accents is one.
pub fn fits(text: Str, most: u8) -> Bool {
  text.size <= Int(most) * bytes_per_character
    and unicode.grapheme_count(text) <= most
    and not text.bytes.any(byte => byte < ' ')
}

pub fn looks_blank(text: Str) -> Bool {
  unicode.trim_where(text, c => c.is_space() or unicode.is_default_ignorable(c)).is_empty()
}
