// What's kept of play at one request: the round to carry on with, and the finished window. Levels,
// commissions and shared puzzles are stored in different places, but all by these rules.
import json { Json }
import ./pegs { Pegs }
import ./pieces { count_pieces }
import ./request { Request }
import ./round { Attempt, Round, Stars, Won, a_half_done_round_reads_back }

// The round to carry on with. It's fresh if none is saved, or if that one breaks a rule.
pub fn round_from(request: Request, saved: read Attempt?) -> Round {
  claim result.request == request and result.stage() != :won

  attempt = saved else return Round(request)
  Round.resume(request, attempt) else Round(request)
}

// A round is kept just as it is, and only a win ends it.
pub spec fn is_kept_as(played: Round, next: Round) -> Bool {
  next == if played.stage() == :won { Round(played.request) } else { played }
}

// What to save of a round after a move.
pub fn attempt_to_keep(round: Round) -> Attempt? {
  claim if round_from(round.request, result) returns next { is_kept_as(round, next) }

  if round.stage() == :won { return none }
  proof a_half_done_round_reads_back(round)
  round.attempt()
}

// A window as it's saved. It's `Finished` once it has been checked against its request.
pub data Win { notches: List<Int>, stars: Stars }
pub Win is Json

pub data Finished { pegs: Pegs, stars: Stars }

// What to save of a round that's won: the newest window, with the best stars.
pub fn win_to_keep(won: Won, earlier: Finished?) -> Win {
  Win { notches: won.round.pegs.notches, stars: max(won.round.stars(), earlier?.stars else 1) }
}

// This is none unless its pegs win the request.
pub fn Win.window_for(self, request: Request) -> Finished? {
  if @notches.size != request.answer.size() { return none }
  pegs = try Pegs.at(request.answer.rim, @notches)
  if not pegs.has_all(request.answer.notches[..request.given]) { return none }
  if count_pieces(pegs) != request.pieces { return none }
  Finished { pegs, stars: @stars }
}
