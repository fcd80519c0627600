// The buttons and keys that play the game.
import browser
import icons { Icon }
import widgets/shortcuts { Command }
import ../game
import ../guards
import ../main_button
import ../rounds
import ../rules/marker { Direction, Pace }
import ../saved
import ../screens
import ./copy_link { CopyLink }
import ./studio { GlazeButton, MakeButton }

pub type KeyCommand = press | lift | hint | clockwise | counterclockwise

pub const commands: List<Command<KeyCommand>> = [
  Command { id: :press, label: "Plant a peg, or go on", keys: "space" },
  Command { id: :lift, label: "Lift your last peg", keys: "backspace" },
  Command { id: :hint, label: "Take a hint", keys: "h" },
  Command { id: :clockwise, label: "Send the marker clockwise", keys: "right" },
  Command { id: :counterclockwise, label: "Send it counterclockwise", keys: "left" },
]

var listener = shortcuts.Listener()

pub fn handle_key(event: KeyEvent) {
  // Someone who has tabbed to another button expects Space to press it.
  if event.key == " " and is_on_another_button() { return }
  command = @listener.press(event, commands) else return

  // Otherwise a key that's held a little too long would plant a row of pegs.
  if event.repeat and command is :press | :lift | :hint { return }
  match command {
    :press => main_button.press()
    :lift => game.lift()
    :hint => game.take_hint()
    :clockwise => game.steer(:clockwise)
    :counterclockwise => game.steer(:counterclockwise)
  }
}

fn is_on_another_button() -> Bool {
  Window.find("button:not(#main-button)", "").any(((_, has_focus)) => has_focus)
}

// After a click or a tap, Space should go back to planting.
pub fn handle_click(event: PointerEvent) {
  if event.click_count > 0 and not screens.is_help_open { focus_main_button() }
}

// This waits, since the button may be about to appear, or a dialog to close.
pub action focus_main_button() {
  restart if running

  await next_draw()
  focus_at_once()
}

// `Window.focus` would scroll to the button, and so move the circle from under the pointer.
fn focus_at_once() {
  button = document.get_element_by_id("main-button") else return
  button.focus(prevent_scroll: true)
}

// A button that has just been disabled or removed would drop the focus, so these pass it on.
fn lift() {
  game.lift()
  if not game.can_lift { focus_main_button() }
}

fn start_over() {
  game.start_over()
  focus_main_button()
}

fn take_hint() {
  game.take_hint()
  if not game.has_hint { focus_main_button() }
}

fn play_again() {
  rounds.play_again()
  focus_main_button()
}

pub view Controls() {
  <section class="controls" aria-label="Controls">
    <SteerButton direction={:counterclockwise} label="Counterclockwise">
      <Icon name={icons.rotate_ccw}/>
    </SteerButton>
    <MainButton/>
    <SteerButton direction={:clockwise} label="Clockwise">
      <Icon name={icons.rotate_cw}/>
    </SteerButton>
    <div class="aids">
      if game.stage == :won and rounds.current?.challenge.has_stars == true {
        <button class="ghost" on.click={play_again()}>
          <Icon name={icons.repeat}/>"Play again"
        </button>
      } else {
        <Aids/>
      }
      if rounds.shared_puzzle is some(puzzle) { <CopyLink class="ghost end" puzzle={puzzle}/> }
      <PaceChoice/>
    </div>
  </section>
}

// A tap on the main button has no click to bring it the focus. It takes that before the move, so
// that a dialog that the move opens gives the focus back to it.
fn press_with_pointer() {
  focus_at_once()
  main_button.press()
}

// By the time that a click ends, the marker may have moved on, so a pointer acts as it goes down.
// A click that has no count came from the keyboard or a screen reader.
view MainButton() {
  <button
    id="main-button"
    class="primary"
    on.pointerdown={if event.button == 0 { press_with_pointer() }}
    on.touchend={
      event.prevent_default()
      guards.shield()
    }
    on.click={if event.click_count == 0 { main_button.press() }}
    on.keydown.enter={if event.repeat { event.prevent_default() }}
  >
    {main_button.next_press.label}
  </button>
}

view Aids() {
  <button class="ghost" disabled={not game.can_lift} on.click={lift()}>
    <Icon name={icons.undo_2}/>"Lift"
  </button>
  if screens.current == :studio {
    <GlazeButton/>
    <MakeButton/>
  } else {
    <button class="ghost" disabled={not game.has_hint} on.click={take_hint()}>
      <Icon name={icons.lightbulb}/>"Hint"
    </button>
    <button class="ghost" disabled={not game.can_lift} on.click={start_over()}>
      <Icon name={icons.eraser}/>"Start over"
    </button>
  }
}

view SteerButton(direction: Direction, label: Str, children: view()) {
  <button
    class="icon"
    class.chosen={game.marker.direction == direction and not game.is_by_hand}
    aria-label={label}
    data-tip={label}
    on.click={game.steer(direction)}
  >
    children()
  </button>
}

view PaceChoice() {
  <div class="segmented" role="group" aria-label="The marker's pace">
    for pace in Pace.all {
      <button
        class="small"
        aria-pressed={pace == saved.settings.pace}
        on.click={saved.set_pace(pace)}
      >
        {pace.title}
      </button>
    }
  </div>
}
