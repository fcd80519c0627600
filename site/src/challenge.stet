// A request as the page offers it. What sets a level, a commission and a shared puzzle apart is
// said here, once for each.
import ./drawing/colors { Scheme, scheme_for, shared_scheme }
import ./main_button { Press }
import ./rules/commission { Commission }
import ./rules/half_done { named_commission, named_level }
import ./rules/levels { levels }
import ./rules/shared { SharedPuzzle }
import ./saved { Source }
import ./screens { Screen }

pub data Challenge {
  source: Source,
  screen: Screen,
  place: Text,
  title: Text,
  clue: Text,
  scheme: Scheme,
  // One that has stars can be played again for more.
  has_stars: Bool,
  after_win: Press,
}

pub fn level_challenge(index: Int) -> Challenge {
  level = levels[index]
  Challenge {
    source: :level(level, named_level(level)),
    screen: :levels,
    place: "{level.chapter.title} · {index + 1} of {levels.size}",
    title: level.name,
    clue: level.clue,
    scheme: scheme_for(index),
    has_stars: true,
    after_win: :next_level,
  }
}

pub fn commission_challenge(number: Int) -> Challenge {
  commission = Commission(number)
  Challenge {
    source: :commission(number, named_commission(number)),
    screen: :endless,
    place: "Endless · {commission.request.answer.rim.notches} notches",
    title: "Commission {number}",
    clue: commission.clue(),
    scheme: scheme_for(number),
    has_stars: false,
    after_win: :next_commission,
  }
}

pub fn shared_challenge(puzzle: SharedPuzzle) -> Challenge {
  Challenge {
    source: :shared(puzzle),
    screen: :shared,
    place: "Shared · {puzzle.layout.rim.notches} notches",
    title: puzzle.title,
    clue: puzzle.clue,
    scheme: shared_scheme(puzzle.layout),
    has_stars: true,
    after_win: :to_gallery,
  }
}
