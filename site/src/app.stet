import icons { Icon }
import widgets/dialog
import widgets/floating
import widgets/toasts
import widgets/tooltips
import ./guards { GuardedPage }
import ./making
import ./saved
import ./screens { Screen }
import ./speaker { Speaker, WebAudio }
import ./views/bench { Bench }
import ./views/controls { handle_key }
import ./views/gallery { Gallery }
import ./views/glass { GlassStock }
import ./views/help { Help }
import ./views/maker { Maker }

with Speaker = WebAudio {}

view Page() {
  <GuardedPage class="page dark" on.keydown={if screens.current.is_bench { handle_key(event) }}>
    <Masthead/>
    match screens.current {
      :gallery => <Gallery/>
      :maker => if making.choice is some(choice) { <Maker choice={choice}/> }
      else => <Bench/>
    }
    if screens.is_help_open { <Help on.close={screens.close_help()}/> }
    <dialog.ConfirmDialog/>
    <toasts.ToastList/>
    <GlassStock/>
    <tooltips.Tooltips placement={floating.Placement { side: :top, align: :center }}/>
  </GuardedPage>
}

view Masthead() {
  live current = if screens.current == :maker { Screen.studio } else { screens.current }
  live sound_label = if saved.settings.is_muted {
    "Turn the sound on"
  } else {
    "Turn the sound off"
  }

  <header class="masthead">
    <h1>"Thirty-One Slices"</h1>
    <nav aria-label="Screens">
      for screen in Screen.all {
        title = screen.title else continue
        <button class="ghost" aria-current={screen == @current} on.click={screens.go_to(screen)}>
          {title}
        </button>
      }
    </nav>
    <div class="tools">
      <button
        class="ghost icon"
        aria-label={@sound_label}
        data-tip={@sound_label}
        on.click={saved.toggle_sound()}
      >
        <Icon name={if saved.settings.is_muted { icons.volume_x } else { icons.volume_2 }}/>
      </button>
      <button
        class="ghost icon"
        aria-label="How to play"
        data-tip="How to play"
        on.click={screens.open_help()}
      >
        <Icon name={icons.circle_question_mark}/>
      </button>
    </div>
  </header>
}
