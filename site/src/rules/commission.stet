// The requests of the endless game. Each is made by building a symmetric window, counting it, and
// taking some of its pegs away.
import random { Rng }
import ./pegs { Pegs }
import ./request { Request }
import ./rim { Rim }

// A family is a peg and its images under the symmetry.
pub table Symmetry | family_size: Int | description: Str {
  mirror           | 2                | "has a mirror, which runs from a peg to the peg opposite"
  half_turn        | 2                | "looks the same upside down"
  two_mirrors      | 4                | "has two mirrors, at right angles to each other"
}

// A stray is a given peg that's outside the symmetry. Without strays, few totals would come up.
pub data Commission { symmetry: Symmetry, has_stray: Bool, request: Request }

const most_missing = 3

// A number always gives the same commission, and the first few keep to small rims and few pegs.
pub fn Commission.new(number: Int) -> Commission {
  var rng = random.new(number)
  level = (number / 2).clamp(0, 5)
  size = 6 + draw(edit rng, min(level / 2, 1), level)
  rim = Rim.all[draw(edit rng, (size - 6) / 2, min(level, 3))]
  symmetry = Symmetry.all[rng.below(Symmetry.all.size)]
  has_stray = size % 2 == 1
  families = choose_families(edit rng, rim, symmetry, size - size % 2)
  Commission { symmetry, has_stray, request: build_request(edit rng, rim, families, has_stray) }
}

pub fn Commission.clue(self) -> Text {
  opening = if @has_stray { "Apart from a stray gray peg, one answer" } else { "One answer" }
  "{opening} {@symmetry.description}."
}

fn draw(edit rng: Rng, least: Int, most: Int) -> Int { least + rng.below(most - least + 1) }

fn build_request(edit rng: Rng, rim: Rim, families: [List<Int>], has_stray: Bool) -> Request {
  // A family loses only one peg, so the symmetry is enough to show where that belongs.
  var missing = List<Int>()
  for family in families[1..min(families.size, 1 + most_missing)] {
    missing.push(family[rng.below(family.size)])
  }

  taken = families.flat_map(family => family)
  strays = rng.sample(
    rim.all_notches().filter(notch => not taken.has(notch)),
    if has_stray { 1 } else { 0 },
  )
  given = strays + taken.filter(notch => not missing.has(notch))
  turn = rng.below(rim.notches)
  notches = (given + missing).map(notch => rim.wrap(notch + turn))
  Request(Pegs.at(rim, notches) else panic("two families share a notch"), given.size)
}

// Picks families with up to `size` pegs in all. The first is a diameter, for other lines to meet
// on.
fn choose_families(edit rng: Rng, rim: Rim, symmetry: Symmetry, size: Int) -> List<List<Int>> {
  var families: List<List<Int>> = [[0, rim.notches / 2]]
  var notches = rim.all_notches()
  rng.shuffle(edit notches)
  for notch in notches {
    taken = families.flat_map(family => family)
    family = family_of(notch, rim, symmetry)
    is_full_family = family.size == symmetry.family_size
    if taken.has(notch) or not is_full_family or taken.size + family.size > size { continue }
    families.push(family)
  }

  families
}

// A notch, with the others that the symmetry takes it to.
fn family_of(notch: Int, rim: Rim, symmetry: Symmetry) -> List<Int> {
  half = rim.notches / 2
  images: List<Int> = match symmetry {
    :mirror => [notch, -notch]
    :half_turn => [notch, half + notch]
    :two_mirrors => [notch, -notch, half + notch, half - notch]
  }

  rim.all_notches().filter(other => images.any(image => rim.wrap(image) == other))
}
