// The guards against a player's slips: stray presses, a lost focus and a page that scrolls.
//
// GuardedPage gives a new button its focus and its scrolling, with nothing to call. And Stet
// ignores a second press on a control that has just taken another's place. The button needs more
// only in these cases:
// - If its press brings up a circle or the gallery, it calls `rest_after_press`.
// - If it comes up where the main button has just been pressed, it's a RestingButton.
// - If a tap on the main button can move it under the finger, it goes in `.aids` or a dialog.
// - If it's on a circle, and its press can shorten the page, it calls `hold_scroll`.
import browser
import router
import ./rounds
import ./screens

const double_press_time = 300ms
const result_time = 700ms

// The page's outermost element.
pub view GuardedPage(children: view(), ...div) {
  <div
    role="presentation"
    class.shielded={shield.running}
    style.min-height="calc(100dvh + {@held_scroll}px)"
    on.click={focus_after_click(event)}
    ...
  >
    children()
  </div>
}

// By the time that a click ends, the marker may have moved on, so a pointer acts as it goes down.
// A click that has no count came from the keyboard or a screen reader.
pub view MainButton(on.press, children: view(), ...button) {
  <button
    id="main-button"
    on.pointerdown={
      if event.button != 0 { return }

      // A tap here has no click to bring the focus. It comes before the move, so that a dialog
      // that the move opens gives it back.
      focus_main_button()
      on.press()
    }
    on.touchend={
      event.prevent_default()
      shield()
    }
    on.click={if event.click_count == 0 { on.press() }}
    on.keydown.enter={if event.repeat { event.prevent_default() }}
    ...
  >
    children()
  </button>
}

// The gallery comes up as the main button goes down, so its buttons are these.
pub view RestingButton(on.press, children: view(), ...button) {
  <button on.click={if not @is_resting { on.press() }} ...>
    children()
  </button>
}

// Stray presses

// The rest stops the second half of a double press from sweeping a result away, planting in a
// circle that has just come up, or opening a tile. While it lasts, the circle, the main button and
// any RestingButton ignore presses, by key or pointer.
action rest(time: Duration) {
  restart if running

  await sleep(time)
}

pub live is_resting = rest.running

pub fn rest_after_result() { rest(result_time) }

pub fn rest_after_press() { rest(double_press_time) }

// A player who has done something else isn't in the middle of a double press.
pub fn end_rest() { rest.stop() }

// The shield stops a tap on the main button from reaching a button that its move has put under the
// finger. That tap's click is canceled, and guards.css turns those buttons off for a second tap.
// The rest can't do this, since there's none between two pegs, and Lift works during one.
action shield() {
  restart if running

  await sleep(double_press_time)
}

// The focus

// After a click or a tap, Space would press that button again, and lift another peg or take another
// hint. And a screen's button that its own press removes or disables would drop the focus. In both
// cases the main button takes it.
fn focus_after_click(event: PointerEvent) {
  if screens.is_help_open { return }
  target = event_of(event.handle)?.target?.as<Element>()
  pass_focus_on(event.click_count > 0, target?.closest("main button"))
}

// This waits, since the main button may be about to appear, or a dialog to close.
action pass_focus_on(was_pointer: Bool, pressed: Element?) {
  overlap if running

  await next_draw()
  if was_pointer or (pressed is some(button) and is_used_up(button)) { focus_main_button() }
}

fn is_used_up(button: Element) -> Bool {
  not button.is_connected or button.has_attribute("disabled")
}

// These are the two ways to a circle that need no click.
task focus_after_help {
  loop {
    await until screens.is_help_open
    await until not screens.is_help_open
    await next_draw()
    focus_main_button()
  }
}

task focus_after_link {
  run while rounds.shared_puzzle is not none
  restart on rounds.shared_puzzle

  await next_draw()
  if not screens.is_help_open { focus_main_button() }
}

// `Window.focus` would scroll to the button, and so move the circle from under the pointer.
fn focus_main_button() {
  button = document.get_element_by_id("main-button") else return
  button.focus(prevent_scroll: true)
}

pub fn is_focus_on_another_button() -> Bool {
  Window.find("button:not(#main-button)", "").any(((_, has_focus)) => has_focus)
}

// Scrolling

// A press on a circle can shorten the page, as when the loupe goes, and a browser would then scroll
// back up. So the page stays long enough to be scrolled this far, until the player scrolls up.
var held_scroll = 0.0

pub fn hold_scroll() { @held_scroll = window.scroll_y.ceil() }

task let_go_of_scroll {
  run while @held_scroll > 0.0

  loop {
    await Window.wait_for(["scroll"])
    @held_scroll = min(@held_scroll, window.scroll_y.ceil())
  }
}

// Otherwise a screen would open as far down as the last one was scrolled.
task open_screen_at_top {
  run while not screens.is_help_open
  restart on screens.openings

  Window.scroll("html", 0, 0)
}

// After a pasted link, Back or a reload, the router would undo that, since it keeps putting back
// the place that the page was scrolled to. Only a push stops it, and one to the address that's
// showing goes to the top and adds no history.
task stop_router_scrolling {
  run while not screens.is_help_open
  restart on router.url

  _ = await Window.next_frame()
  if safe_href(router.url) is some(here) { router.push(here) }
}
