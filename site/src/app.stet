import icons { Icon }
import router
import widgets/dialog
import widgets/floating
import widgets/toasts
import widgets/tooltips
import ./game { Screen }
import ./making
import ./rules/link { code_for }
import ./saved
import ./speaker { Speaker, WebAudio }
import ./views/bench { Bench }
import ./views/controls { focus_main_button, handle_click, handle_key }
import ./views/gallery { Gallery }
import ./views/glass { GlassStock }
import ./views/help { Help }
import ./views/maker { Maker }

with Speaker = WebAudio {}

view Page() {
  <div
    class="page dark"
    class.shielded={controls.is_shielded}
    role="presentation"
    on.keydown={if game.screen.is_bench { handle_key(event) }}
    on.click={handle_click(event)}
  >
    <Masthead/>
    match game.screen {
      :gallery => <Gallery
        on.choose={play_level(value)}
        on.choose_shared={game.open_shared(value)}
      />
      :maker => if making.draft is some(draft) { <Maker draft={draft}/> }
      else => <Bench/>
    }
    if game.is_help_open { <Help on.close={close_help()}/> }
    <dialog.ConfirmDialog/>
    <toasts.ToastList/>
    <GlassStock/>
    <tooltips.Tooltips placement={floating.Placement { side: :top, align: :center }}/>
  </div>
}

view Masthead() {
  live current = if game.screen == :maker { Screen.studio } else { game.screen }
  live sound_label = if saved.settings.is_muted {
    "Turn the sound on"
  } else {
    "Turn the sound off"
  }

  <header id="top" class="masthead">
    <h1>"Thirty-One Slices"</h1>
    <nav aria-label="Screens">
      for screen in Screen.all {
        title = screen.title else continue
        <button class="ghost" aria-current={screen == @current} on.click={game.show(screen)}>
          {title}
        </button>
      }
    </nav>
    <div class="tools">
      <button
        class="ghost icon"
        aria-label={@sound_label}
        data-tip={@sound_label}
        on.click={saved.toggle_sound()}
      >
        <Icon name={if saved.settings.is_muted { icons.volume_x } else { icons.volume_2 }}/>
      </button>
      <button
        class="ghost icon"
        aria-label="How to play"
        data-tip="How to play"
        on.click={game.open_help()}
      >
        <Icon name={icons.circle_question_mark}/>
      </button>
    </div>
  </header>
}

action close_help() {
  restart if running

  game.close_help()
  await next_draw()
  focus_main_button()
}

fn play_level(index: Int) {
  game.open_level(index)
  go_to_circle()
}

// A shared puzzle can come from a tile, or from a link that's pasted into this tab.
task greet_shared_puzzle {
  run while game.shared_puzzle is not none
  restart on game.shared_puzzle

  if game.is_help_open { return }
  go_to_circle()

  // After a pasted link, the router keeps putting back the place that the page was scrolled to, and
  // only a push stops it. One to the address that's showing goes to the top, and adds no history.
  _ = await Window.next_frame()
  if game.shared_puzzle is some(puzzle) { router.push("/#{code_for(puzzle)}") }
}

action go_to_circle() {
  restart if running

  await next_draw()
  focus_main_button()
  Window.scroll_into_view("top")
}
