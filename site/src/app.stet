import ./views/controls { Controls, handle_key }
import ./views/panel { Brief, Score }
import ./views/wheel { Wheel }

view Page() {
  <div class="page dark" on.keydown={handle_key(event)}>
    <header class="masthead"><h1>"Thirty-One Slices"</h1></header>
    <main class="bench">
      <Brief/>
      <div class="stage"><Wheel/></div>
      <Score/>
      <Controls/>
    </main>
  </div>
}
