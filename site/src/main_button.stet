// One button is enough to play the whole game.
import ./game
import ./guards
import ./rounds
import ./screens
import ./sketching

// What a press does.
pub table Press   | label: Str {
  plant           | "Plant a peg"
  lift            | "Lift the last peg"
  next_level      | "Next window"
  next_commission | "Next window"
  to_gallery      | "To the Gallery"
  erase           | "Start a new circle"
}

pub live next_press: Press = match game.stage {
  :planting => :plant
  :missed => :lift
  :won => rounds.current?.challenge.after_win else :erase
}

pub fn press() {
  if guards.is_resting { return }
  match @next_press {
    :plant => return game.plant()
    :lift => game.lift()
    :next_level => rounds.open_next_level()
    :next_commission => rounds.open_next_commission()
    :to_gallery => screens.go_to(:gallery)
    :erase => sketching.offer_to_erase()
  }

  guards.rest_after_press()
}
