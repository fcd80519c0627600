// What the round asks for, and how the attempt is going.
import ../game
import ../rules/levels { levels }
import ../rules/pieces { count_pieces, lost_pieces }
import ./stars { StarRow }

live lost = lost_pieces(game.pegs)
live to_lose = lost_pieces(game.round.request.answer)

pub view Brief() {
  if game.screen == :endless {
    <Heading
      place="Endless · {game.pegs.rim.notches} notches"
      title="Commission {game.commission_number}"
      clue={game.commission.clue()}
    />
  } else {
    <Heading
      place="{game.level.chapter.title} · {game.level_index + 1} of {levels.size}"
      title={game.level.name}
      clue={game.level.clue}
    />
  }
}

view Heading(place: Str, title: Str, clue: Str) {
  <header class="brief">
    <p class="eyebrow">{place}</p>
    <h2>{title}</h2>
    <StarRow earned={game.round.stars()}/>
    <p class="clue">{clue}</p>
  </header>
}

pub view Score() {
  <section class="score" class.won={game.stage == :won} class.missed={game.stage == :missed}>
    <dl class="figures">
      <div><dt>"Pieces wanted"</dt><dd id="wanted">{game.round.request.pieces}</dd></div>
      <div><dt>"Pieces now"</dt><dd id="pieces">{game.pieces}</dd></div>
      <div>
        <dt>"Lost to meetings"</dt><dd id="lost">"{@lost}" <small>" goal {@to_lose}"</small></dd>
      </div>
    </dl>
    <Tray slots={game.round.request.answer.size()} given={game.round.request.given}/>
    <p role="status">{status()}</p>
  </section>
}

// Each peg, over the count that the circle had once it was in.
view Tray(slots: Int, given: Int) {
  <ol class="tray" aria-label="Pieces after each peg">
    for i in 0..slots {
      if i < game.pegs.size() {
        <li class="planted" class.given={i < given}>{count_pieces(game.pegs.first(i + 1))}</li>
      } else {
        <li>"?"</li>
      }
    }
  </ol>
}

fn status() -> Text {
  extra = game.pieces - game.round.request.pieces
  match game.stage {
    :planting if game.was_refused => "That notch already has a peg."
    :planting if @lost > @to_lose => "Too many lines meet already. Lift a peg."
    :planting if game.round.hints.any(notch => not game.pegs.has(notch)) =>
      "A dashed ring marks a notch in one answer."
    :planting => "{game.round.pegs_left().with_noun("peg", "pegs")} left to plant."
    :missed if extra > 0 => "That's {extra} too many. More lines have to meet."
    :missed => "That's {-extra} too few. Fewer lines have to meet."
    :won => "Exactly {game.pieces}. The window is finished!"
  }
}
