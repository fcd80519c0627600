// The guards against a player's slips.
//
// STRAY PRESSES
//
// A press often changes what's under the pointer, and a second one may be on its way.
// - The rest stops that one from sweeping a result away, planting in a circle that has just come
//   up, or opening a tile. While it lasts, the circle and any RestingButton ignore presses, and so
//   does the main button.
// - The shield stops a second tap on the main button from landing on a button that the first has
//   moved under the finger. While it's up, guards.css turns those buttons off. It can't be the
//   rest, since a player may tap quickly to plant two pegs, or click Lift just after a miss.

const double_press_time = 300ms
const result_time = 700ms

pub live is_resting = rest.running

action rest(time: Duration) {
  restart if running

  await sleep(time)
}

pub fn rest_after_result() { rest(result_time) }

pub fn rest_after_press() { rest(double_press_time) }

// A player who has done something else isn't in the middle of a double press.
pub fn end_rest() { rest.stop() }

pub action shield() {
  restart if running

  await sleep(double_press_time)
}

pub view RestingButton(on.press, children: view(), ...button) {
  <button on.click={if not @is_resting { on.press() }} ...>
    children()
  </button>
}

// The page's outermost element.
pub view GuardedPage(children: view(), ...div) {
  <div class.shielded={shield.running} ...>children()</div>
}
