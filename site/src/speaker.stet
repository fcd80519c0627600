// Plays tones. This is a port, so that a test can listen to them.
import browser

// The pitch is in hertz, and the times are in seconds.
pub port Speaker {
  play(pitch: F64, delay: F64, length: F64)
}

// A browser allows sound only after a click or a key press, so this is made for the first tone.
var audio: AudioContext? = none

pub data WebAudio {}

pub WebAudio is Speaker {
  fn play(self, pitch: F64, delay: F64, length: F64) { sound(pitch, delay, length) }
}

fn sound(pitch: F64, delay: F64, length: F64) {
  if @audio is none and window.supports("AudioContext") { @audio = AudioContext() }
  context = @audio else return
  start = context.current_time + delay
  tone = OscillatorNode(context, frequency: pitch)
  volume = GainNode(context, gain: 0.0)
  volume.gain.set_value_at_time(0.0, start)
  volume.gain.linear_ramp_to_value_at_time(0.12, start + 0.005)
  volume.gain.exponential_ramp_to_value_at_time(0.001, start + length)
  tone.connect(volume)
  volume.connect(context.destination)
  tone.start(start)
  tone.stop(start + length)
}
