// The rounds that have been begun and not yet won, as they're saved in the browser.
import json { Json }
import ./commission { Commission }
import ./levels { Level, levels }
import ./request { Request }
import ./round { Attempt, Move, Round, a_half_done_round_reads_back }
import ./salvage

// A request, with the name that its round is saved under.
pub data NamedRequest { name: Text, request: Request, is_level: Bool }

pub fn named_level(level: Level) -> NamedRequest {
  NamedRequest { name: level.name, request: level.request(), is_level: true }
}

pub fn named_commission(number: Int) -> NamedRequest {
  NamedRequest { name: "Commission {number}", request: Commission(number).request, is_level: false }
}

// `last_level` names the level where the player last made a move.
pub type HalfDone { attempts: Map<Text, Attempt> = Map(), last_level: Text? = none }

pub HalfDone is Json

pub fn HalfDone.new() -> HalfDone { HalfDone {} }

pub fn read_half_done(text: Str) -> HalfDone? {
  salvage.record(text, HalfDone(), (edit half_done, saved) => {
    half_done.last_level = salvage.entry<Text>(saved.at("last_level"))
    for (name, attempt) in salvage.members<Attempt>(saved.at("attempts")) {
      half_done.attempts[name] = attempt
    }
  })
}

// The round to carry on with. It's fresh if none is saved, or if that one breaks a rule.
pub fn HalfDone.round(self, named: NamedRequest) -> Round {
  claim result.request == named.request and result.stage() != :won

  attempt = @attempts.get(named.name) else return Round(named.request)
  Round.resume(named.request, attempt) else Round(named.request)
}

pub fn HalfDone.has(self, named: NamedRequest) -> Bool {
  claim result == (@round(named).pegs.size() > named.request.given or @round(named).stars() < 3)

  @round(named) != Round(named.request)
}

// The level where the player last made a move, if its round is half done.
pub fn HalfDone.level_to_resume(self) -> Int? {
  levels.find_where(level => @last_level == level.name and @has(named_level(level)))
}

// Returns the round as the move leaves it. Nothing else changes a round that's saved.
pub fn HalfDone.play(edit self, named: NamedRequest, move: Move) -> Round {
  spec before = (old self).round(named)
  claim result == before.after(move)

  // The round is kept just as it is, and only a win ends it.
  claim if @round(named) returns kept {
    kept == if result.stage() == :won { Round(named.request) } else { result }
  }

  // Until then no star comes back, no ring goes, and no peg comes out unasked.
  claim result.stars() <= before.stars() and before.rings.is_prefix_of(result.rings)
  claim if move is :plant(_) | :hint { before.pegs.notches.is_prefix_of(result.pegs.notches) }

  // No other round is touched.
  claim every other: Text {
    other == named.name or @attempts.get(other) == (old @attempts).get(other)
  }

  saved = @round(named)
  round = saved.after(move)
  if named.is_level and round != saved { @last_level = named.name }
  if round.stage() == :won {
    _ = @attempts.swap_remove(named.name)
  } else {
    @attempts[named.name] = round.attempt()
    proof a_half_done_round_reads_back(round)
  }

  round
}
