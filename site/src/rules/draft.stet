// A puzzle that's being made, from a copy of a studio circle.
import unicode
import ./link { a_code_reads_back, code_for, puzzle_in }
import ./odds { Survey }
import ./pegs { Pegs }
import ./pieces { count_pieces, most_pieces }
import ./shared {
  Layout, SharedPuzzle, are_allowed, fewest_pegs, looks_blank, most_hidden, untitled,
}
import ./sketch { most_pegs }

pub type Draft { pub readonly pegs: Pegs, pub readonly hidden: List<Int> = [] }
  claim 6 <= @pegs.size() <= 12 and @hidden.size <= 3
  claim every i, notch in @hidden { @pegs.has(notch) and not @hidden[..i].has(notch) }
  claim every method { @pegs == old @pegs }

pub fn Draft.from(pegs: Pegs) -> Draft? {
  claim (result is not none) == (6 <= pegs.size() <= 12)
  claim if result is some(draft) { draft.pegs == pegs and draft.hidden.is_empty() }

  if fewest_pegs <= pegs.size() <= most_pegs { Draft { pegs } } else { none }
}

// Hides a peg, or brings it back. Returns false if it would be one too many, or there's no such
// peg.
pub fn Draft.toggle(edit self, notch: Int) -> Bool {
  claim result == (@pegs.has(notch) and old (@hidden.has(notch) or @hidden.size < 3))
  claim every other: Int {
    (@hidden.has(other) != (old @hidden).has(other)) == (result and other == notch)
  }

  match @hidden.find(notch) {
    some(place) => _ = @hidden.remove(place)
    none if @pegs.has(notch) and @hidden.size < most_hidden => @hidden.push(notch)
    none => return false
  }

  true
}

pub fn Draft.layout(self) -> Layout? {
  claim (result is none) == @hidden.is_empty()

  // The pegs that aren't hidden are given, and no peg is gained or lost.
  claim if result is some(layout) {
    layout.rim == @pegs.rim and every notch: Int {
      layout.hidden.has(notch) == @hidden.has(notch)
        and layout.given.has(notch) == (@pegs.has(notch) and not @hidden.has(notch))
    }
  }

  given = @pegs.notches.filter(notch => not @hidden.has(notch))
  spec taken = @pegs.notches.filter(notch => @hidden.has(notch))
  prove given.size + taken.size == @pegs.size()
  proof pigeonhole(@hidden, notch => notch, taken)
  proof pigeonhole(taken, notch => notch, @hidden)
  Layout.at(@pegs.rim, given, @hidden)
}

// This is none unless it's all digits, but for spaces around them. A number that's too long to hold
// is read as the largest Size, which no arrangement makes either.
pub fn read_total(typed: Str) -> Size? {
  spec digits = unicode.trim(typed).bytes
  claim (result is not none) == (digits.size > 0 and every byte in digits { '0' <= byte <= '9' })

  unicode.trim(typed).bytes.parse_size_clamped()
}

// This takes the total and the words as they were typed. It's none if the total isn't a number that
// some arrangement makes, or the words are too long.
pub fn puzzle_from(survey: Survey, total: Str, title: Str, clue: Str) -> SharedPuzzle? {
  claim if result is some(puzzle) {
    read_total(total) is some(pieces) and puzzle.layout == survey.layout_for(pieces)
  }

  // The link asks for the very number that was typed.
  claim if result is some(puzzle) {
    puzzle_in(code_for(puzzle)) is some(opened)
      and if opened.layout.request() returns request {
        request.pieces == value_of_digits(unicode.trim(total).bytes, 10)
      }
  }

  // A total that some arrangement makes is never what stops it.
  claim if read_total(total) is some(pieces) and survey.odds(pieces).wins > 0 {
    (result is not none) == are_allowed(title_from(title), one_line(clue))
  }

  layout = try survey.layout_for(try read_total(total))
  puzzle = try SharedPuzzle.from(layout, title_from(title), one_line(clue))
  proof a_code_reads_back(puzzle)

  // No count is near the largest Size, so the number was read whole.
  prove if layout.request() returns request {
    request.answer.size() <= 12
      and count_pieces(request.answer) <= most_pieces(request.answer.size()) <= 30000
  }

  puzzle
}

fn title_from(typed: Str) -> Text {
  name = one_line(typed)
  if looks_blank(name) { untitled } else { name }
}

// A paste can bring a tab, or another control character, into a field.
pub fn one_line(text: Str) -> Text {
  var line = ""
  for c in text.chars {
    line.push_char(if c < ' ' { ' ' } else { c })
  }

  line
}
