// The chimes.
import test_tabs
import ../speaker { Speaker }
import ./helpers/opening { Silence, open_game, open_level }
import ./helpers/playing { plant }

with test_tabs, Speaker = Silence {}

test "a peg chimes, unless the sound has been turned off" {
  tab = open_game()
  plant(tab, [3])
  expect Speaker.play.calls.size == 1
  tab.click("Turn the sound off")
  tab.reload()
  plant(tab, [5])
  expect Speaker.play.calls.size == 1 and tab.is_visible("Turn the sound on")
}

const finished_chime: List<Int> = [523, 659, 784, 1047, 1319, 1568, 2093]

// Every tone so far, to the nearest hertz.
fn pitches() -> List<Int> {
  Speaker.play.calls.map(call => call.args.pitch.round().to_int_clamped())
}

test "a refusal, a peg, a meeting and a win each have their tones, and Lift and Hint have none" {
  tab = open_level("Honeycomb")
  plant(tab, [1])
  expect pitches() == [131]
  plant(tab, [10])
  expect pitches() == [131, 587]
  for button in ["Lift", "Hint"] { tab.click(button) }
  expect pitches() == [131, 587]
  plant(tab, [11])
  expect pitches() == [131, 587, 587, 1175] + finished_chime
}

test "glazing sounds as a win does, and taking the glaze off is silent" {
  tab = open_game()
  tab.click("Studio")
  for _ in 0..2 {
    tab.click("Glaze")
    expect pitches() == finished_chime
  }
}
