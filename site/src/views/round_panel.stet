// What a round asks for, and how the attempt is going.
import ../challenge { Challenge }
import ../game
import ../rules/pieces { lost_pieces }
import ../rules/round { Round }
import ./panel { Figure, Heading, Scoreboard }
import ./stars { StarRow }

pub view RoundPanel(challenge: Challenge, round: Round) {
  live goal = lost_pieces(round.request.answer)

  <Heading place={challenge.place} title={challenge.title} clue={challenge.clue}>
    if challenge.has_stars { <StarRow earned={round.stars()}/> }
  </Heading>
  <Scoreboard slots={round.request.answer.size()} status={status(round, game.lost > @goal)}>
    <Figure label="Pieces wanted" id="wanted">{round.request.pieces}</Figure>
    <Figure label="Pieces now" id="pieces">{game.pieces}</Figure>
    <Figure label="Lost to meetings" id="lost">"{game.lost}" <small>" goal {@goal}"</small></Figure>
  </Scoreboard>
}

fn status(round: Round, has_lost_too_many: Bool) -> Text {
  extra = game.pieces - round.request.pieces
  has_ring = not game.open_rings.is_empty()
  match game.stage {
    :planting if has_lost_too_many => "Too many lines meet already. Lift a peg."
    :planting if has_ring and round.fits_an_answer() => "A dashed ring marks a notch in one answer."
    :planting if has_ring => "The ring is for another answer. Lift a peg."
    :planting => "{round.pegs_left().with_noun("peg", "pegs")} left to plant."
    :missed if extra > 0 => "That's {extra} too many. More lines have to meet."
    :missed => "That's {-extra} too few. Fewer lines have to meet."
    :won => "Exactly {game.pieces}. The window is finished!"
  }
}
