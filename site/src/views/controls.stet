// The buttons and keys that play the game.
import icons { Icon }
import widgets/shortcuts { Command }
import ../game
import ../guards { MainButton, is_focus_on_another_button }
import ../main_button
import ../rounds
import ../rules/marker { Direction, Pace }
import ../saved
import ../screens
import ./copy_link { CopyLink }
import ./studio { GlazeButton, MakeButton }

pub type KeyCommand = press | lift | hint | clockwise | counterclockwise

pub const commands: List<Command<KeyCommand>> = [
  Command { id: :press, label: "Plant a peg, or go on", keys: "space" },
  Command { id: :lift, label: "Lift your last peg", keys: "backspace" },
  Command { id: :hint, label: "Take a hint", keys: "h" },
  Command { id: :clockwise, label: "Send the marker clockwise", keys: "right" },
  Command { id: :counterclockwise, label: "Send it counterclockwise", keys: "left" },
]

var listener = shortcuts.Listener()

pub fn handle_key(event: KeyEvent) {
  // Someone who has tabbed to another button expects Space to press it.
  if event.key == " " and is_focus_on_another_button() { return }
  command = @listener.press(event, commands) else return

  // Otherwise a key that's held a little too long would plant a row of pegs.
  if event.repeat and command is :press | :lift | :hint { return }
  match command {
    :press => main_button.press()
    :lift => game.lift()
    :hint => game.take_hint()
    :clockwise => game.steer(:clockwise)
    :counterclockwise => game.steer(:counterclockwise)
  }
}

pub view Controls() {
  <section class="controls" aria-label="Controls">
    <SteerButton direction={:counterclockwise} label="Counterclockwise">
      <Icon name={icons.rotate_ccw}/>
    </SteerButton>
    <MainButton class="primary" on.press={main_button.press()}>
      {main_button.next_press.label}
    </MainButton>
    <SteerButton direction={:clockwise} label="Clockwise">
      <Icon name={icons.rotate_cw}/>
    </SteerButton>
    <div class="aids">
      if game.stage == :won and rounds.current?.challenge.has_stars == true {
        <button class="ghost" on.click={rounds.play_again()}>
          <Icon name={icons.repeat}/>"Play again"
        </button>
      } else {
        <Aids/>
      }
      if rounds.shared_puzzle is some(puzzle) { <CopyLink class="ghost end" puzzle={puzzle}/> }
      <PaceChoice/>
    </div>
  </section>
}

view Aids() {
  <button class="ghost" disabled={not game.can_lift} on.click={game.lift()}>
    <Icon name={icons.undo_2}/>"Lift"
  </button>
  if screens.current == :studio {
    <GlazeButton/>
    <MakeButton/>
  } else {
    <button class="ghost" disabled={not game.has_hint} on.click={game.take_hint()}>
      <Icon name={icons.lightbulb}/>"Hint"
    </button>
    <button class="ghost" disabled={not game.can_lift} on.click={game.start_over()}>
      <Icon name={icons.eraser}/>"Start over"
    </button>
  }
}

view SteerButton(direction: Direction, label: Str, children: view()) {
  <button
    class="icon"
    class.chosen={game.marker.direction == direction and not game.is_by_hand}
    aria-label={label}
    data-tip={label}
    on.click={game.steer(direction)}
  >
    children()
  </button>
}

view PaceChoice() {
  <div class="segmented" role="group" aria-label="The marker's pace">
    for pace in Pace.all {
      <button
        class="small"
        aria-pressed={pace == saved.settings.pace}
        on.click={saved.set_pace(pace)}
      >
        {pace.title}
      </button>
    }
  </div>
}
