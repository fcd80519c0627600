// The windows that a player has finished, as they're saved in the browser.
import json { Json }
import ./commission { Commission }
import ./kept { Finished, Win, win_to_keep }
import ./levels { Level, levels }
import ./pegs { Pegs }
import ./pieces { count_pieces }
import ./round { Round, Won }
import ./salvage

// `wins` is keyed by the name of the level, and `commissions` counts those that are finished.
pub type Progress { pub readonly wins: Map<Text, Win> = Map(), pub readonly commissions: u32 = 0 }
  // Nothing takes a player back to an earlier commission.
  claim every method { @commissions >= old @commissions }

pub Progress is Json

pub fn Progress.new() -> Progress { Progress {} }

pub fn read_progress(text: Str) -> Progress? {
  salvage.record(text, Progress(), (edit progress, saved) => {
    progress.commissions = salvage.entry<u32>(saved.at("commissions")) else 0
    for (name, win) in salvage.members<Win>(saved.at("wins")) {
      // Damage can give an entry another's name, and that mustn't displace a real window.
      if not levels.any(level => level.name == name and progress.finished(level) is not none) {
        progress.wins[name] = win
      }
    }
  })
}

// Another tab may have got further.
pub fn Progress.record_commission(edit self, number: u32, won: Won) {
  require won.round.request == Commission(number).request
  claim @commissions >= number and (@commissions == number or @commissions == old @commissions)
  claim identical(@wins, old @wins)

  @commissions = max(@commissions, number)
}

// Keeps the newest window for a level, with the most stars that the level has earned.
pub fn Progress.record(edit self, level: Level, won: Won) {
  require won.round.request == level.request()
  claim @wins.get(level.name) is some(kept) and kept.notches == won.round.pegs.notches

  // What's recorded is a finished window, so a replay never costs the level its window.
  claim if @finished(level) returns read { read is some(window) and window.pegs == won.round.pegs }

  // Playing again never costs a star, and a saved window that's ignored never lends one.
  claim @wins.get(level.name) is some(kept) and match old @finished(level) {
    some(before) => kept.stars == max(won.round.stars(), before.stars)
    none => kept.stars == won.round.stars()
  }

  // Nothing else is touched.
  claim every other: Text {
    other == level.name or @wins.get(other) == (old @wins).get(other)
  }

  claim @commissions == old @commissions

  @wins[level.name] = win_to_keep(won, @finished(level))
}

// Whether a player could have finished the level with pegs in these notches.
spec fn wins(notches: [Int], level: Level) -> Bool {
  notches.size == level.given.size + level.missing.size
    and (every notch in level.given { notches.has(notch) })
    and Pegs.at(level.chapter.rim, notches) is some(pegs)
    and count_pieces(pegs) == level.request().pieces
}

// What was saved may have been edited, or made for an older level, so it's checked again.
pub fn Progress.finished(self, level: Level) -> Finished? {
  claim (result is not none) == (@wins.get(level.name) is some(win) and wins(win.notches, level))
  claim if result is some(window) {
    @wins.get(level.name) == Win { notches: window.pegs.notches, stars: window.stars }
      and window.pegs.rim == level.chapter.rim
      and count_pieces(window.pegs) == level.request().pieces
  }

  win = try @wins.get(level.name)
  win.window_for(level.request())
}

// Checking never throws away a window that was really won.
pub proof fn a_won_round_reads_back(progress: Progress, level: Level, round: Round) {
  require round.request == level.request() and round.stage() == :won
  require progress.wins.get(level.name) is some(win) and win.notches == round.pegs.notches
  claim if progress.finished(level) returns read {
    read is some(window) and window.pegs == round.pegs
  }
}

// The level to carry on from, which is the first of all once every window is finished.
pub fn Progress.first_unfinished(self) -> Int {
  claim 0 <= result < levels.size
  claim every i in 0..result { @finished(levels[i]) is not none }
  claim @finished(levels[result]) is none
    or (result == 0 and every level in levels { @finished(level) is not none })

  levels.find_where(level => @finished(level) is none) else 0
}
