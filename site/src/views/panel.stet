// What the round asks for, and how the attempt is going.
import ../game
import ../rules/levels { levels }

pub view Brief() {
  <header class="brief">
    <p class="eyebrow">"{game.level.chapter.title} · {game.level_index + 1} of {levels.size}"</p>
    <h2>{game.level.name}</h2>
    <p class="clue">{game.level.clue}</p>
  </header>
}

pub view Score() {
  <section class="score" class.won={game.stage == :won} class.missed={game.stage == :missed}>
    <dl class="figures">
      <div><dt>"Pieces wanted"</dt><dd id="wanted">{game.round.request.pieces}</dd></div>
      <div><dt>"Pieces now"</dt><dd id="pieces">{game.pieces}</dd></div>
    </dl>
    <p role="status">{status()}</p>
  </section>
}

fn status() -> Text {
  extra = game.pieces - game.round.request.pieces
  match game.stage {
    :planting if game.was_refused => "That notch already has a peg."
    :planting => "{game.round.pegs_left().with_noun("peg", "pegs")} left to plant."
    :missed if extra > 0 => "That's {extra} too many. More lines have to meet."
    :missed => "That's {-extra} too few. Fewer lines have to meet."
    :won => "Exactly {game.pieces}. The window is finished!"
  }
}
