// Checks what each level's clue says. A row quotes the clue, so rewording it there fails here.
import ./levels { Level, levels }
import ./pegs { Pegs }
import ./pieces { count_pieces, find_meetings, lost_pieces }
import ./round { Round }
import ./symmetries { has_mirror, has_turn }

// Unless it says otherwise, a fact is about the level's own answer. A place on the rim is given as
// an hour on a clock's face, and `meetings` has the number of lines at each.
type Fact =
  | total(pegs: Int, pieces: Int)
  | lost(Int)
  | meetings(List<Int>)
  | diameters(given: Int, all: Int)
  | upright_mirror
  | level_mirror
  | mirror_through_given_peg(from_hour: Int, to_hour: Int)
  | turn(parts: Int)
  | evenly_spaced(pegs: Int)
  | no_symmetry
  | gaps(left: Int, right: Int)
  | wins(List<List<Int>>)
  | every_arrangement_wins
  | no_win_has_a_mirror

const facts: List<(Text, Text, List<Fact>)> = [
  ("Doubling", "five pegs anywhere", [:total(5, 16), :every_arrangement_wins]),
  ("The Surprise", "A sixth peg can only reach 31", [:total(6, 31), :lost(0)]),
  ("Honeycomb", "Three lines through one point", [:meetings([3]), :lost(1)]),
  ("Honeycomb", "Finish the hexagon", [:evenly_spaced(6)]),
  ("Spokes", "through the center. Two of those are there", [:diameters(2, 3)]),
  ("Looking Glass", "left side match the right", [:upright_mirror, :gaps(1, 0)]),
  ("Spoilsport", "Only one free notch keeps every three lines apart", [:wins([[5]]), :lost(0)]),
  ("Twice Over", "One peg can make two meetings", [:meetings([3, 3]), :gaps(0, 1)]),
  ("Twice Over", "the peg that has no reflection", [:upright_mirror]),
  ("Pinwheel", "the same upside down", [:turn(2)]),
  ("Kite", "down the middle, and give two lonely pegs", [:upright_mirror, :gaps(0, 2)]),
  ("Lantern", "runs from peg to peg", [:mirror_through_given_peg(0, 0), :meetings([3, 3, 3])]),
  ("Lopsided", "meet with no symmetry at all", [:no_symmetry, :meetings([3])]),
  ("Scallop", "left side is finished. Mirror it on the right", [:upright_mirror, :gaps(0, 2)]),
  ("Windmill", "Four lines through one point cost three", [:meetings([4]), :lost(3)]),
  ("Windmill", "every peg an opposite", [:turn(2)]),
  ("Nine Sisters", "nine pegs evenly", [:evenly_spaced(9)]),
  ("Nine Sisters", "no three of their lines meet", [:meetings([])]),
  ("Thistle", "upright, and both sides have gaps", [:upright_mirror, :gaps(2, 1)]),
  ("Arrowhead", "through the peg at the upper right", [:mirror_through_given_peg(1, 2)]),
  ("Compass", "eight pegs evenly", [:evenly_spaced(8)]),
  ("Missing Tooth", "leave out one of its points", [:wins([[0, 6], [0, 9], [6, 9]])]),
  ("Crossroads", "two mirrors here, one upright and one level", [:upright_mirror, :level_mirror]),
  ("Trefoil", "A third of a turn", [:turn(3)]),
  ("Scarab", "top match the bottom", [:level_mirror]),
  ("Crown", "mirror upright, and 28 pieces vanish", [:upright_mirror, :lost(28)]),
  ("Quatrefoil", "A quarter turn", [:turn(4)]),
  ("A Hair's Breadth", "Only one does it exactly", [:wins([[15]]), :meetings([3])]),
  ("Starling", "through the peg at the lower left", [:mirror_through_given_peg(7, 8)]),
  ("Chalice", "Only one arrangement will do", [:wins([[11, 23, 27]])]),
  ("Chalice", "an upright mirror", [:upright_mirror]),
  ("Thrift", "Ten pegs can make 256", [:total(10, 256), :lost(0)]),
  ("Marigold", "ten pegs evenly, and five lines", [:evenly_spaced(10), :diameters(3, 5)]),
  ("Poinsettia", "A sixth of a turn", [:turn(6)]),
  ("Triskelion", "No mirror will help. A third of a turn", [:no_win_has_a_mirror, :turn(3)]),
  ("The Great Rose", "twelve pegs evenly, and lose 106", [:evenly_spaced(12), :lost(106)]),
]

test "every level's clue is checked" {
  for level in levels { expect facts.any(((name, _, _)) => name == level.name) }
}

test "each clue is true" {
  set_time_limit(2m)
  (name, words, stated) = each(facts)
  level = levels.first_where(level => level.name == name) else panic("no such level")
  expect level.clue.contains(words)
  for fact in stated { expect holds(fact, level) }
}

fn holds(fact: Fact, level: Level) -> Bool {
  request = level.request()
  answer = request.answer
  notches = answer.rim.notches
  match fact {
    :total(pegs, pieces) => answer.size() == pegs and request.pieces == pieces
    :lost(pieces) => lost_pieces(answer) == pieces
    :meetings(sizes) => find_meetings(answer).map(meeting => meeting.lines.size) == sizes
    :diameters(given, all) =>
      count_diameters(answer.first(request.given)) == given and count_diameters(answer) == all
    :upright_mirror => has_mirror(answer, 0)
    :level_mirror => has_mirror(answer, notches / 2)
    :mirror_through_given_peg(from_hour, to_hour) => level.given.any(peg => {
      from_hour * notches <= 12 * peg <= to_hour * notches and has_mirror(answer, 2 * peg)
    })
    :turn(parts) => has_turn(answer, parts)
    :evenly_spaced(pegs) => answer.size() == pegs and has_turn(answer, pegs)
    :no_symmetry => not has_any_mirror(answer) and not [2, 3, 5].any(n => has_turn(answer, n))
    :gaps(left, right) => level.missing.count(notch => 2 * notch > notches) == left
      and level.missing.size == left + right
    :wins(ways) => wins_of(level).map(pegs => pegs.notches[request.given..].list()) == ways
    :every_arrangement_wins => endings(Round(request)).all(round => round.stage() == :won)
    :no_win_has_a_mirror => not wins_of(level).any(has_any_mirror)
  }
}

fn count_diameters(pegs: Pegs) -> Int {
  pegs.notches.count(notch => pegs.has(notch + pegs.rim.notches / 2))
}

fn has_any_mirror(pegs: Pegs) -> Bool { pegs.rim.all_notches().any(axis => has_mirror(pegs, axis)) }

fn wins_of(level: Level) -> List<Pegs> {
  endings(Round(level.request())).filter(round => round.stage() == :won).map(round => round.pegs)
}

// Every way to plant the rest of a round's pegs, clockwise from a notch.
fn endings(round: Round, from: Int = 0) -> List<Round> {
  if round.pegs_left() == 0 { return [round] }
  var found = List<Round>()
  for notch in from..round.pegs.rim.notches {
    var next = copy round
    if next.plant(notch) { found.append(endings(next, from: notch + 1)) }
  }

  found
}
