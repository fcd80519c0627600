import ./game { Screen }
import ./views/bench { Bench }
import ./views/controls { focus_main_button, handle_key }
import ./views/gallery { Gallery }
import ./views/glass { GlassStock }

view Page() {
  <div class="page dark" on.keydown={if game.screen != :gallery { handle_key(event) }}>
    <Masthead/>
    if game.screen == :gallery { <Gallery on.choose={play_level(value)}/> } else { <Bench/> }
    <GlassStock/>
  </div>
}

view Masthead() {
  <header id="top" class="masthead">
    <h1>"Thirty-One Slices"</h1>
    <nav aria-label="Screens">
      for screen in Screen.all {
        <button class="ghost" aria-current={screen == game.screen} on.click={game.show(screen)}>
          {screen.title}
        </button>
      }
    </nav>
  </header>
}

action play_level(index: Int) {
  restart if running

  game.open_level(index)
  await next_draw()
  focus_main_button()
  Window.scroll_into_view("top")
}
