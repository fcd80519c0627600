// The screen that a circle is played on.
import ../game
import ../rounds
import ./controls { Controls }
import ./loupe { Loupe }
import ./round_panel { RoundPanel }
import ./studio { StudioPanel }
import ./wheel { Wheel }

pub view Bench() {
  <main class="bench">
    match rounds.current {
      some(current) => <RoundPanel challenge={current.challenge} round={current.round}/>
      none => <StudioPanel/>
    }
    <div class="stage" class.glowing={game.stage == :won}><Wheel/></div>
    // The status may be busy with a miss, so hints have a region of their own.
    <p class="sr-only" aria-live="polite">
      if game.open_rings.last() is some(notch) { "A ring marks notch {notch + 1}." }
    </p>
    if game.is_by_hand {
      <p class="sr-only" aria-live="polite">"Notch {game.marker.notch + 1}"</p>
    }
    <Controls/>
    if game.near_miss is some(sliver) { <Loupe sliver={sliver}/> }
  </main>
}
