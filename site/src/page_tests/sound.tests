// The chimes.
import test_tabs
import ../speaker { Speaker }
import ./helpers/opening { Silence, open_game }
import ./helpers/playing { plant }

with test_tabs, Speaker = Silence {}

test "a peg chimes, unless the sound has been turned off" {
  tab = open_game()
  plant(tab, [3])
  expect Speaker.play.calls.size == 1
  tab.click("Turn the sound off")
  tab.reload()
  plant(tab, [5])
  expect Speaker.play.calls.size == 1 and tab.is_visible("Turn the sound on")
}
