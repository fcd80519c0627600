// A puzzle as the code that its link carries. Links that have been sent must keep working, so a new
// format needs a new first character, and this one has to go on being read.
//
// A code is "1", the contents as JSON in URL-safe base64, a dot, and the CRC-32 of all that's
// before the dot, in hex. There's no total in it, since the page counts that itself.
import codec
import crc
import json
import ./rim { Rim }
import ./shared { Layout, SharedPuzzle }

// The rim's size, the given and the hidden notches, the title and the clue.
type Contents = (Int, List<Int>, List<Int>, Text, Text)

const version = "1"
const seal_size = 9

pub fn code_for(puzzle: SharedPuzzle) -> Text {
  sealed(version + codec.base64_url(json.encode(contents_of(puzzle))))
}

fn contents_of(puzzle: SharedPuzzle) -> Contents {
  (puzzle.layout.rim.notches, puzzle.layout.given, puzzle.layout.hidden, puzzle.title, puzzle.clue)
}

pub fn puzzle_in(code: Str) -> SharedPuzzle? {
  body = try unsealed(code.bytes)
  text = try codec.from_base64_exact(try body.strip_prefix(version), codec.base64_url_safe)
  (notches, given, hidden, title, clue) = try json.try_decode<Contents>(try text.utf8())
  rim = try Rim.all.first_where(known => known.notches == notches)
  SharedPuzzle.from(try Layout.at(rim, given, hidden), title, clue)
}

// The code is an address's fragment. A chat app may put its parameter before that, or after it.
pub fn code_in(address: Str) -> Text? {
  fragment = try address.cut('#').1
  if fragment.is_empty() { none } else { fragment.cut('?').0.cut('&').0 }
}

fn seal_for(body: [u8]) -> Text { "." + codec.hex(crc.crc32(0, body).be_bytes()) }

fn sealed(body: Str) -> Text { body + seal_for(body) }

fn unsealed(code: [u8]) -> [u8]? {
  if code.size < seal_size { return none }
  body = code[..code.size - seal_size]
  if code[body.size..] == seal_for(body).bytes { body } else { none }
}

// A link opens exactly the puzzle that was made.
pub proof fn a_code_reads_back(puzzle: SharedPuzzle) { claim puzzle_in(code_for(puzzle)) == puzzle }

pub proof fn a_cut_code_is_no_puzzle(puzzle: SharedPuzzle, cut: Str) {
  require cut.bytes.is_prefix_of(code_for(puzzle).bytes), cut.size < code_for(puzzle).size
  claim puzzle_in(cut) is none
}

pub proof fn a_changed_code_is_no_puzzle(puzzle: SharedPuzzle, changed: Str, at: Size, byte: u8) {
  require at < code_for(puzzle).size, byte != code_for(puzzle).bytes[at]
  require changed.bytes == code_for(puzzle).bytes.with_item_at(at, byte)
  claim puzzle_in(changed) is none

  code = code_for(puzzle).bytes
  if at < code.size - seal_size {
    crc.crc32_shows_change(0, code[..code.size - seal_size], at, byte)
  }
}
