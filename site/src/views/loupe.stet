// A close look at three lines that nearly meet.
import ../drawing/geometry { Segment, outline }
import ../drawing/slivers { Sliver }
import ../game
import ../rules/pieces { lines_of }
import ./glass { Stroke }

pub view Loupe(sliver: Sliver) {
  middle = sliver.pane.middle()
  reach = sliver.width * 1.3

  <figure class="loupe">
    <svg
      viewBox="{middle.x - reach} {middle.y - reach} {2.0 * reach} {2.0 * reach}"
      role="img"
      aria-label="A tiny piece, magnified"
    >
      <path d={outline(sliver.pane.corners)}/>
      for line in lines_of(game.pegs) key (line.from, line.to) {
        <Stroke class="magnified" segment={Segment(game.pegs.rim, line)}/>
      }
    </svg>
    <figcaption>
      <strong>"A near miss."</strong>
      " The ringed lines only pass close by, so the sliver between them still counts as a piece."
    </figcaption>
  </figure>
}
