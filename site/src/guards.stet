// The guards against a player's slips.
//
// STRAY PRESSES
//
// A press often changes what's under the pointer, and a second one may be on its way.
// - The rest stops that one from sweeping a result away, planting in a circle that has just come
//   up, or opening a tile. While it lasts, the circle and any RestingButton ignore presses, and so
//   does the main button.
// - The shield stops a second tap on the main button from landing on a button that the first has
//   moved under the finger. While it's up, guards.css turns those buttons off. It can't be the
//   rest, since a player may tap quickly to plant two pegs, or click Lift just after a miss.
//
// THE FOCUS
//
// Space presses the button that has the focus, so the main button takes it
// - after any click or tap, or Space would lift another peg or take another hint,
// - when a key removes or disables one of the screen's buttons, which would drop it, and
// - when the help closes or a link opens.
import browser
import ./rounds
import ./screens

const double_press_time = 300ms
const result_time = 700ms

pub live is_resting = rest.running

action rest(time: Duration) {
  restart if running

  await sleep(time)
}

pub fn rest_after_result() { rest(result_time) }

pub fn rest_after_press() { rest(double_press_time) }

// A player who has done something else isn't in the middle of a double press.
pub fn end_rest() { rest.stop() }

action shield() {
  restart if running

  await sleep(double_press_time)
}

pub view RestingButton(on.press, children: view(), ...button) {
  <button on.click={if not @is_resting { on.press() }} ...>
    children()
  </button>
}

// By the time that a click ends, the marker may have moved on, so a pointer acts as it goes down.
// A click that has no count came from the keyboard or a screen reader.
pub view MainButton(on.press, children: view(), ...button) {
  <button
    id="main-button"
    on.pointerdown={
      if event.button != 0 { return }

      // A tap here has no click to bring the focus. It comes before the move, so that a dialog
      // that the move opens gives it back.
      focus_main_button()
      on.press()
    }
    on.touchend={
      event.prevent_default()
      shield()
    }
    on.click={if event.click_count == 0 { on.press() }}
    on.keydown.enter={if event.repeat { event.prevent_default() }}
    ...
  >
    children()
  </button>
}

// `Window.focus` would scroll to the button, and so move the circle from under the pointer.
fn focus_main_button() {
  button = document.get_element_by_id("main-button") else return
  button.focus(prevent_scroll: true)
}

pub fn is_focus_on_another_button() -> Bool {
  Window.find("button:not(#main-button)", "").any(((_, has_focus)) => has_focus)
}

fn focus_after_click(event: PointerEvent) {
  if screens.is_help_open { return }
  target = event_of(event.handle)?.target?.as<Element>()
  pass_focus_on(event.click_count > 0, target?.closest("main button"))
}

// This waits, since the main button may be about to appear, or a dialog to close.
action pass_focus_on(was_pointer: Bool, pressed: Element?) {
  overlap if running

  await next_draw()
  is_used_up =
    pressed is some(button) and (not button.is_connected or button.has_attribute("disabled"))
  if was_pointer or is_used_up { focus_main_button() }
}

task focus_after_help {
  loop {
    await until screens.is_help_open
    await until not screens.is_help_open
    await next_draw()
    focus_main_button()
  }
}

task focus_after_link {
  run while rounds.shared_puzzle is not none
  restart on rounds.shared_puzzle

  await next_draw()
  if not screens.is_help_open { focus_main_button() }
}

// The page's outermost element.
pub view GuardedPage(children: view(), ...div) {
  <div role="presentation" class.shielded={shield.running} on.click={focus_after_click(event)} ...>
    children()
  </div>
}
