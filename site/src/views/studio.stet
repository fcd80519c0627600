// The studio's panel and buttons.
import icons { Icon }
import ../game
import ../making
import ../rules/pieces { most_pieces }
import ../rules/rim { Rim }
import ../rules/sketch { most_pegs }
import ../sketching
import ./panel { Figure, Heading, Scoreboard }

pub view StudioPanel() {
  <Heading
    place="Free play"
    title="The Studio"
    clue="Plant up to {most_pegs} pegs, and glaze the window. With six or more, it can be a puzzle for a friend."
  >
    <div class="segmented" role="group" aria-label="Notches">
      for rim in Rim.all {
        <button
          class="small"
          aria-label="{rim.notches} notches"
          data-tip="{rim.notches} notches"
          aria-pressed={rim == game.pegs.rim}
          on.click={sketching.choose_rim(rim)}
        >
          {rim.notches}
        </button>
      }
    </div>
  </Heading>
  <Scoreboard slots={most_pegs} status={status()}>
    <Figure label="Most possible" id="most">{most_pieces(game.pegs.size())}</Figure>
    <Figure label="Pieces now" id="pieces">{game.pieces}</Figure>
    <Figure label="Lost to meetings" id="lost">{game.lost}</Figure>
  </Scoreboard>
}

pub view GlazeButton() {
  <button
    class="ghost"
    aria-pressed={sketching.sketch.is_glazed}
    disabled={sketching.sketch.is_full()}
    on.click={sketching.toggle_glaze()}
  >
    <Icon name={icons.palette}/>"Glaze"
  </button>
}

pub view MakeButton() {
  <button class="ghost end" disabled={not making.can_start} on.click={making.start()}>
    <Icon name={icons.puzzle}/>"Make a puzzle"
  </button>
}

fn status() -> Text {
  if sketching.sketch.is_glazed {
    return "A window of {game.pieces.with_noun("piece", "pieces")}."
  }

  "There's room for {(most_pegs - game.pegs.size()).with_noun("more peg", "more pegs")}."
}
