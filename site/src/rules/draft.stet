// A puzzle that's being made. It becomes a shared puzzle once its total and words pass.
import unicode
import ./link { a_code_reads_back, code_for, puzzle_in }
import ./odds { Survey }
import ./peg_choice { PegChoice }
import ./pieces { count_pieces, most_pieces, pieces_of }
import ./rim { Rim }
import ./shared { SharedPuzzle, are_allowed, looks_blank, untitled }

// All that the maker has been told: the pegs to hide, and the total and words as they were typed.
pub data Draft { choice: PegChoice, total: Text, title: Text = "", clue: Text = "" }

// Each rim has one draft at most, which waits while the player is elsewhere.
pub type Drafts { drafts: Map<Rim, Draft> = Map() }
  claim every rim, draft in @drafts { draft.choice.pegs.rim == rim }

pub fn Drafts.new() -> Drafts { Drafts {} }

pub fn Drafts.on(self, rim: Rim) -> Draft? { @drafts.get(rim) }

// A rim's draft goes on waiting if its circle is the same, and otherwise starts afresh.
pub fn Drafts.start(edit self, fresh: PegChoice) {
  spec own = fresh.pegs.rim
  claim if (old self).on(own)?.choice.pegs == fresh.pegs {
    identical(self, old self)
  } else {
    @on(own) == Draft { choice: fresh, total: "{pieces_of(fresh.pegs)}" }
  }

  claim every rim: Rim { rim == own or @on(rim) == (old self).on(rim) }

  if @on(fresh.pegs.rim)?.choice.pegs != fresh.pegs {
    @keep(Draft { choice: fresh, total: "{count_pieces(fresh.pegs)}" })
  }
}

pub fn Drafts.keep(edit self, draft: Draft) {
  claim @on(draft.choice.pegs.rim) == draft

  // Work on one rim never changes the draft that's waiting on another.
  claim every rim: Rim {
    rim == draft.choice.pegs.rim or @on(rim) == (old self).on(rim)
  }

  @drafts[draft.choice.pegs.rim] = draft
}

// This is none unless it's all digits, but for spaces around them. A number that's too long to hold
// is read as the largest Size, which no arrangement makes either.
pub fn read_total(typed: Str) -> Size? {
  spec digits = unicode.trim(typed).bytes
  claim (result is not none) == (digits.size > 0 and every byte in digits { '0' <= byte <= '9' })

  unicode.trim(typed).bytes.parse_size_clamped()
}

// This takes the total and the words as they were typed. It's none if the total isn't a number that
// some arrangement makes, or the words are too long.
pub fn puzzle_from(survey: Survey, total: Str, title: Str, clue: Str) -> SharedPuzzle? {
  claim if result is some(puzzle) {
    read_total(total) is some(pieces) and puzzle.layout == survey.layout_for(pieces)
  }

  // The link asks for the very number that was typed.
  claim if result is some(puzzle) {
    puzzle_in(code_for(puzzle)) is some(opened)
      and if opened.layout.request() returns request {
        request.pieces == value_of_digits(unicode.trim(total).bytes, 10)
      }
  }

  // A total that some arrangement makes is never what stops it.
  claim if read_total(total) is some(pieces) and survey.odds(pieces).wins > 0 {
    (result is not none) == are_allowed(title_from(title), one_line(clue))
  }

  layout = try survey.layout_for(try read_total(total))
  puzzle = try SharedPuzzle.from(layout, title_from(title), one_line(clue))
  proof a_code_reads_back(puzzle)

  // No count is near the largest Size, so the number was read whole.
  prove if layout.request() returns request {
    request.answer.size() <= 12
      and count_pieces(request.answer) <= most_pieces(request.answer.size()) <= 30000
  }

  puzzle
}

fn title_from(typed: Str) -> Text {
  name = one_line(typed)
  if looks_blank(name) { untitled } else { name }
}

// A paste can bring a tab, or another control character, into a field.
pub fn one_line(text: Str) -> Text {
  var line = ""
  for c in text.chars {
    line.push_char(if c < ' ' { ' ' } else { c })
  }

  line
}
