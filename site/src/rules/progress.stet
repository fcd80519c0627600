// The windows that a player has finished, as they're saved in the browser.
import json { Json }
import ./levels { Level, levels }
import ./pegs { Pegs }
import ./pieces { count_pieces }
import ./round { Stars }

pub data Win { notches: List<Int>, stars: Stars }
Win is Json

// `wins` is keyed by the name of the level, and `commissions` counts those that are finished.
pub data Progress { wins: Map<Text, Win> = Map(), commissions: u32 = 0 }
Progress is Json

// Keeps the newest window for a level, with the most stars that the level has earned.
pub fn Progress.record(edit self, name: Str, win: Win) {
  claim @wins.get(name) is some(kept) and kept.notches == win.notches and kept.stars >= win.stars

  // Playing again never costs a star, or touches another level.
  claim every other, before in old @wins {
    @wins.get(other) is some(after)
      and after.stars >= before.stars
      and (other == name or after == before)
  }

  best = max(win.stars, @wins.get(name)?.stars else 1)
  @wins[name] = Win { notches: win.notches, stars: best }
}

pub data Finished { pegs: Pegs, stars: Stars }

// What was saved may have been edited, or made for an older level, so it's counted again.
pub fn Progress.finished(self, level: Level) -> Finished? {
  claim if result is some(window) { count_pieces(window.pegs) == level.request().pieces }

  win = try @wins.get(level.name)
  request = level.request()
  if win.notches.size != request.answer.size() { return none }
  pegs = try Pegs.at(level.chapter.rim, win.notches)
  if count_pieces(pegs) != request.pieces { return none }
  Finished { pegs, stars: win.stars }
}

// The level to carry on from, which is the first of all once every window is finished.
pub fn Progress.first_unfinished(self) -> Int {
  levels.find_where(level => @finished(level) is none) else 0
}
