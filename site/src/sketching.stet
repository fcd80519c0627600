// The studio's rim, and the moves that change its circle.
import widgets/dialog
import ./chimes
import ./game
import ./guards
import ./rules/rim { Rim }
import ./saved
import ./screens

var rim = saved.settings.studio_rim

pub live sketch = saved.sketchbook.sketch(@rim)

pub fn plant(notch: Int) { saved.change_sketch(@rim, sketch => sketch.plant(notch)) }

pub fn lift() { saved.change_sketch(@rim, sketch => sketch.lift()) }

pub fn toggle_glaze() {
  saved.change_sketch(@rim, sketch => sketch.toggle_glaze())
  game.set_refusal(none)
  if @sketch.is_glazed { chimes.finished() }
}

pub fn choose_rim(rim: Rim) {
  if rim == @rim { return }
  @rim = rim
  saved.set_studio_rim(rim)
  screens.go_to_new_circle(:studio)
}

pub action offer_to_erase() {
  skip if running

  // Another tab may change the circle while the question is open.
  asked_about = copy @sketch.pegs
  is_sure = await dialog.confirm(
    "Start a new circle?",
    detail: "This window will be erased.",
    accept: "Erase it",
    decline: "Keep it",
    is_destructive: true,
  )

  if is_sure {
    was_erased = saved.change_sketch(asked_about.rim, sketch => sketch.erase(asked_about))
    if was_erased { screens.go_to_new_circle(:studio) } else { game.set_refusal(:circle_changed) }
  }

  guards.rest_after_press()
}
