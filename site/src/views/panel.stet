// The parts of the panel beside the circle, which the rounds and the studio share.
import ../game
import ../rules/pieces { count_pieces }

const longest_large_title = 22

// The children go beside the title.
pub view Heading(place: Str, title: Str, clue: Str, children: view()) {
  <header class="brief">
    <p class="eyebrow">{place}</p>
    <h2 class="words" class.long={title.char_count() > longest_large_title} dir="auto">{title}</h2>
    children()
    <p class="clue words" dir="auto">{clue}</p>
  </header>
}

// The children are its figures.
pub view Scoreboard(slots: Int, status: Str, children: view()) {
  <section class="score" class.won={game.stage == :won} class.missed={game.stage == :missed}>
    <dl class="figures">children()</dl>
    <Tray slots={slots}/>
    <p role="status">{game.refusal?.message else status}</p>
  </section>
}

pub view Figure(label: Str, children: view(), ...dd) {
  <div><dt>{label}</dt><dd ...>children()</dd></div>
}

// Each peg, over the count that the circle had once it was in.
view Tray(slots: Int) {
  <ol class="tray" aria-label="Pieces after each peg">
    for i in 0..slots {
      if i < game.pegs.size() {
        <li class="planted" class.given={i < game.given}>{count_pieces(game.pegs.first(i + 1))}</li>
      } else {
        <li>"?"</li>
      }
    }
  </ol>
}
