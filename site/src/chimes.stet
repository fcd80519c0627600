// Chimes, like tapped glass.
import ./saved
import ./speaker { Speaker }

// A pentatonic scale, in semitones, on which any notes sound well together.
const scale = [0, 2, 4, 7, 9]
const lowest_pitch = 261.63

// Each peg sounds a step higher than the last, and one that makes lines meet sounds twice.
pub fn planted(peg_number: Int, made_meeting: Bool) {
  chime(peg_number)
  if made_meeting { chime(peg_number + scale.size, delay: 0.09) }
}

pub fn refused() { chime(-scale.size, length: 0.15) }

pub fn finished() {
  for i, step in [5, 7, 8, 10, 12, 13, 15] { chime(step, delay: 0.25 + 0.09 * F64(i), length: 1.6) }
}

// `step` counts along the scale, and the times are in seconds.
fn chime(step: Int, delay: F64 = 0.0, length: F64 = 0.7) {
  if saved.settings.is_muted { return }
  semitones = 12 * step.floor_div(scale.size) + scale[step.floor_mod(scale.size)]
  Speaker.play(lowest_pitch * (F64(semitones) / 12.0).exp2(), delay, length)
}
