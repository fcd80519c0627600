import ./game
import ./views/controls { Controls, handle_key }
import ./views/glass { GlassStock }
import ./views/loupe { Loupe }
import ./views/panel { Brief, Score }
import ./views/wheel { Wheel }

view Page() {
  <div class="page dark" on.keydown={handle_key(event)}>
    <header class="masthead"><h1>"Thirty-One Slices"</h1></header>
    <main class="bench">
      <Brief/>
      <div class="stage" class.glowing={game.stage == :won}><Wheel/></div>
      <Score/>
      <Controls/>
      if game.near_miss is some(sliver) { <Loupe sliver={sliver}/> }
    </main>
    <GlassStock/>
  </div>
}
