// The thirty-one windows, from the easiest to the hardest. No total is written here, since each one
// is counted from its window's pegs.
import ./pegs { Pegs }
import ./request { Request }
import ./rim { Rim }

pub table Chapter | title: Str       | rim: Rim {
  porch           | "The Porch"      | :twelve
  cloister        | "The Cloister"   | :eighteen
  nave            | "The Nave"       | :twenty_four
  tower           | "The Tower"      | :thirty
  west_front      | "The West Front" | :twenty_four
}

// Progress is saved by `name`, so a level that's renamed has to be won again.
pub data Level {
  key name: Text,
  chapter: Chapter,
  given: List<Int>,
  missing: List<Int>,
  clue: Text,
  // This is for a level with too many arrangements to search. A test tries them all instead.
  has_one_answer: Bool = false,
}

pub fn Level.request(self) -> Request {
  claim result.answer.rim == @chapter.rim and result.answer.notches == @given + @missing
  claim result.given == @given.size and result.has_one_answer == @has_one_answer

  answer = Pegs.at(@chapter.rim, @given + @missing) else panic("a level repeats a notch")
  Request(answer, @given.size, has_one_answer: @has_one_answer)
}

pub const levels: List<Level> = [
  Level {
    name: "Doubling",
    chapter: :porch,
    given: [],
    missing: [0, 2, 5, 7, 10],
    clue: "Plant five pegs anywhere, and watch the count double as they go in.",
  },
  Level {
    name: "The Surprise",
    chapter: :porch,
    given: [0, 2, 4, 7, 10],
    missing: [6],
    clue: "1, 2, 4, 8, 16, and then 32? A sixth peg can only reach 31, and less if three lines meet.",
  },
  Level {
    name: "Honeycomb",
    chapter: :porch,
    given: [0, 2, 4, 6, 8],
    missing: [10],
    clue: "Three lines through one point squeeze out the piece between them. Finish the hexagon.",
  },
  Level {
    name: "Spokes",
    chapter: :porch,
    given: [0, 3, 6, 9],
    missing: [1, 7],
    clue: "Pegs in opposite notches make a line through the center. Two of those are there already.",
  },
  Level {
    name: "Looking Glass",
    chapter: :porch,
    given: [0, 1, 4, 6, 8],
    missing: [11],
    clue: "A line and its reflection cross on the mirror. Make the left side match the right.",
  },
  Level {
    name: "Spoilsport",
    chapter: :porch,
    given: [0, 2, 4, 7, 8, 10],
    missing: [5],
    clue: "Only one free notch keeps every three lines apart. Watch where the dotted lines go.",
  },
  Level {
    name: "Twice Over",
    chapter: :porch,
    given: [2, 3, 6, 9, 10, 11],
    missing: [1],
    clue: "One peg can make two meetings at once. Look for the peg that has no reflection.",
  },
  Level {
    name: "Pinwheel",
    chapter: :cloister,
    given: [4, 6, 9, 13],
    missing: [0, 15],
    clue: "The notches are closer now. Make a pattern that looks the same upside down.",
  },
  Level {
    name: "Kite",
    chapter: :cloister,
    given: [4, 9, 12, 14, 16],
    missing: [2, 6],
    clue: "Hold a mirror down the middle, and give two lonely pegs their reflections.",
  },
  Level {
    name: "Lantern",
    chapter: :cloister,
    given: [0, 2, 5, 9, 11, 16],
    missing: [7, 13],
    clue: "When the mirror runs from peg to peg, it's a line too, and reflections meet on it.",
  },
  Level {
    name: "Lopsided",
    chapter: :cloister,
    given: [0, 2, 4, 8, 12],
    missing: [15],
    clue: "Lines can meet with no symmetry at all. Look for a dotted line that hits a crossing.",
  },
  Level {
    name: "Scallop",
    chapter: :cloister,
    given: [0, 6, 9, 12, 14, 16],
    missing: [2, 4],
    clue: "The left side is finished. Mirror it on the right.",
  },
  Level {
    name: "Windmill",
    chapter: :cloister,
    given: [2, 5, 7, 16, 17],
    missing: [8, 11, 14],
    clue: "Four lines through one point cost three pieces. Give every peg an opposite.",
  },
  Level {
    name: "Nine Sisters",
    chapter: :cloister,
    given: [0, 2, 4, 8, 12, 14],
    missing: [6, 10, 16],
    clue: "Space nine pegs evenly. For all that symmetry, no three of their lines meet.",
  },
  Level {
    name: "Thistle",
    chapter: :cloister,
    given: [0, 1, 4, 7, 9, 14, 15],
    missing: [3, 11, 17],
    clue: "The mirror is upright, and both sides have gaps.",
  },
  Level {
    name: "Arrowhead",
    chapter: :nave,
    given: [3, 9, 11, 17, 19],
    missing: [13, 21],
    clue: "Mirrors can lean. This one runs through the peg at the upper right.",
  },
  Level {
    name: "Compass",
    chapter: :nave,
    given: [0, 3, 6, 9, 12],
    missing: [15, 18, 21],
    clue: "Space eight pegs evenly, like the points of a compass.",
  },
  Level {
    name: "Missing Tooth",
    chapter: :nave,
    given: [3, 12, 15, 18, 21],
    missing: [6, 9],
    clue: "Build the compass again, but leave out one of its points.",
  },
  Level {
    name: "Crossroads",
    chapter: :nave,
    given: [0, 6, 8, 12, 20],
    missing: [4, 16, 18],
    clue: "There are two mirrors here, one upright and one level.",
  },
  Level {
    name: "Trefoil",
    chapter: :nave,
    given: [0, 2, 14, 16, 18, 22],
    missing: [6, 8, 10],
    clue: "A third of a turn should leave this window as it was.",
  },
  Level {
    name: "Scarab",
    chapter: :nave,
    given: [1, 4, 6, 13, 15, 18, 23],
    missing: [8, 11, 21],
    clue: "This mirror lies on its side. Make the top match the bottom.",
  },
  Level {
    name: "Crown",
    chapter: :nave,
    given: [0, 4, 8, 12, 14, 16, 18],
    missing: [6, 10, 20],
    clue: "Set a mirror upright, and 28 pieces vanish.",
  },
  Level {
    name: "Quatrefoil",
    chapter: :nave,
    given: [0, 1, 5, 6, 11, 12, 17, 18, 23],
    missing: [7, 13, 19],
    clue: "A quarter turn should leave this window as it was.",
  },
  Level {
    name: "A Hair's Breadth",
    chapter: :tower,
    given: [0, 3, 10, 20, 27],
    missing: [15],
    clue: "Some notches come within a hair of making three lines meet. Only one does it exactly.",
  },
  Level {
    name: "Starling",
    chapter: :tower,
    given: [8, 11, 14, 20, 29],
    missing: [2, 26],
    clue: "Find the leaning mirror. It runs through the peg at the lower left.",
  },
  Level {
    name: "Chalice",
    chapter: :tower,
    given: [0, 3, 7, 15, 19],
    missing: [11, 23, 27],
    clue: "Only one arrangement will do, and it has an upright mirror.",
  },
  Level {
    name: "Thrift",
    chapter: :tower,
    given: [5, 11, 13, 17, 19, 23, 25, 29],
    missing: [1, 7],
    clue: "Ten pegs can make 256, a power of two again, so long as no piece is lost.",
  },
  Level {
    name: "Marigold",
    chapter: :tower,
    given: [0, 3, 9, 15, 18, 24],
    missing: [6, 12, 21, 27],
    clue: "Space ten pegs evenly, and five lines will meet at the center.",
  },
  Level {
    name: "Poinsettia",
    chapter: :tower,
    given: [1, 6, 9, 11, 14, 16, 19, 24, 26],
    missing: [4, 21, 29],
    clue: "A sixth of a turn should leave this window as it was.",
  },
  Level {
    name: "Triskelion",
    chapter: :tower,
    given: [1, 2, 5, 11, 12, 19, 21, 22, 25],
    missing: [9, 15, 29],
    clue: "No mirror will help. A third of a turn should leave this window as it was.",
  },
  Level {
    name: "The Great Rose",
    chapter: :west_front,
    given: [0, 6, 12, 18],
    missing: [2, 4, 8, 10, 14, 16, 20, 22],
    clue: "Space twelve pegs evenly, and lose 106 pieces to make the finest window of all.",
    has_one_answer: true,
  },
]
