// The screen that a circle is played on.
import ../game
import ./controls { Controls }
import ./loupe { Loupe }
import ./panel { Brief, Score }
import ./wheel { Wheel }

pub view Bench() {
  <main class="bench">
    <Brief/>
    <div class="stage" class.glowing={game.stage == :won}><Wheel/></div>
    if game.is_by_hand {
      <p class="sr-only" aria-live="polite">"Notch {game.marker.notch + 1}"</p>
    }
    <Score/>
    <Controls/>
    if game.near_miss is some(sliver) { <Loupe sliver={sliver}/> }
  </main>
}
