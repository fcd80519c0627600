// The rounds that have been begun and not yet won, as they're saved in the browser.
import json { Json }
import ./commission { Commission }
import ./kept { attempt_to_keep, is_kept_as, round_from }
import ./levels { Level, levels }
import ./request { Request }
import ./round { Attempt, Move, Round }
import ./salvage

// A request, with the name that its round is saved under.
pub data NamedRequest { name: Text, request: Request, is_level: Bool }

pub fn named_level(level: Level) -> NamedRequest {
  NamedRequest { name: level.name, request: level.request(), is_level: true }
}

pub fn named_commission(number: Int) -> NamedRequest {
  NamedRequest { name: "Commission {number}", request: Commission(number).request, is_level: false }
}

// `last_level` names the level where the player last made a move.
pub type HalfDone { attempts: Map<Text, Attempt> = Map(), last_level: Text? = none }

pub HalfDone is Json

pub fn HalfDone.new() -> HalfDone { HalfDone {} }

pub fn read_half_done(text: Str) -> HalfDone? {
  salvage.record(text, HalfDone(), (edit half_done, saved) => {
    half_done.last_level = salvage.entry<Text>(saved.at("last_level"))
    for (name, attempt) in salvage.members<Attempt>(saved.at("attempts")) {
      half_done.attempts[name] = attempt
    }
  })
}

pub fn HalfDone.round(self, named: NamedRequest) -> Round {
  claim result.request == named.request and result.stage() != :won

  round_from(named.request, @attempts.get(named.name))
}

// The level where the player last made a move, if its round is half done.
pub fn HalfDone.level_to_resume(self) -> Int? {
  levels.find_where(level => @last_level == level.name and @round(named_level(level)).is_begun())
}

// Returns the round as the move leaves it. Nothing else changes a round that's saved.
pub fn HalfDone.play(edit self, named: NamedRequest, move: Move) -> Round {
  spec before = (old self).round(named)
  claim result == before.after(move)
  claim if @round(named) returns next { is_kept_as(result, next) }

  // Until a win, no star comes back, no ring goes, and no peg comes out unasked.
  claim result.stars() <= before.stars() and before.rings.is_prefix_of(result.rings)
  claim if move is :plant(_) | :hint { before.pegs.notches.is_prefix_of(result.pegs.notches) }

  // No other round is touched.
  claim every other: Text {
    other == named.name or @attempts.get(other) == (old @attempts).get(other)
  }

  saved = @round(named)
  round = saved.after(move)
  if named.is_level and round != saved { @last_level = named.name }
  match attempt_to_keep(round) {
    some(attempt) => @attempts[named.name] = attempt
    none => _ = @attempts.swap_remove(named.name)
  }

  round
}
