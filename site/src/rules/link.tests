import random
import ./forging { forged, hexagon_code, impossible_pegs }

test "a link from the first version still opens its puzzle" {
  puzzle = puzzle_in(hexagon_code) else panic("refused")
  expect puzzle.layout == Layout.at(:twelve, [0, 4, 6, 10], [2, 8])
  expect puzzle.title == "Hex & <b>六</b> #1?" and puzzle.clue == "Half a turn, 100% 🌹"
  expect code_for(puzzle) == hexagon_code
}

test "any puzzle comes back from its address, whatever a chat app adds" (seed: Int) {
  var rng = random.new(seed)
  rim = Rim.all[rng.below(4)]
  (notches, hidden) = (rng.sample(rim.all_notches(), 6 + rng.below(7)), 1 + rng.below(3))
  words = rng.sample([`"`, `\`, " ", "#", "?", "&", "%41", "六", "🌹", "ש", "\u{feff}"], 5).join("")
  layout = Layout.at(rim, notches[hidden..], notches[..hidden]) else panic("bad pegs")
  puzzle = SharedPuzzle.from(layout, words, words.repeat(rng.below(9))) else panic("bad words")
  for address in ["/#@", "/?fbclid=abc#@", "/#@?fbclid=abc&a=b", "/#@&fbclid=abc"] {
    expect puzzle_in(code_in(address.replace("@", code_for(puzzle))) else "") == puzzle
  }
}

expect code_in(each("/", "/#", "/?fbclid=abc")) is none

test "a code that's cut short, or has any character changed, is no puzzle" {
  set_time_limit(2m)
  for at in 0..hexagon_code.size {
    expect puzzle_in(hexagon_code[..at]) is none
    for byte in u8(' ')..='~' {
      changed = "{hexagon_code[..at]}{Char(byte)}{hexagon_code[at + 1..]}"
      expect changed == hexagon_code or puzzle_in(changed) is none
    }
  }
}

test "a well-formed code is no puzzle if the studio couldn't have made it" {
  sound = `[12,[0,4,6,10],[2,8],"A",""]`
  expect puzzle_in(forged(sound)) is not none and puzzle_in(forged(sound, version: "2")) is none
  for contents in impossible_pegs { expect puzzle_in(forged(contents)) is none }
  for (part, other) in [
    ("12", "13"),
    ("8", "2"),
    ("8", "-1"),
    ("8", "8.5"),
    ("8", "1e99"),
    ("A", ""),
    ("A", `A\nB`),
    (`""`, `"",31`),
  ] {
    expect puzzle_in(forged(sound.replace(part, other))) is none
  }

  expect puzzle_in(forged(sound.replace("A", "A".repeat(41)))) is none
  expect puzzle_in(forged(sound.replace(`""`, json.quote("A".repeat(121))))) is none
  expect puzzle_in(forged(sound.bytes.replace("A", [0xff]))) is none
}

// JSON's reader turns half a character into U+FFFD, which the studio accepts like any other.
expect puzzle_in(forged(`[12,[0,4,6,10],[2,8],"\ud800",""]`))?.title == "\u{fffd}"
