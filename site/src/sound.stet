// Sound effects, made from a few sliding tones.
import browser
import ./preferences

// A browser allows sound only after a click or a key press, so this is made for the first note.
var audio: AudioContext? = none

pub fn rattle() {
  for i, pitch in [900.0, 620.0, 780.0, 540.0] {
    tone(pitch, pitch / 2.0, 0.04, delay: F64(i) * 0.08)
  }
}

// A longer hop rises to a higher note.
pub fn boing(posts: Int) { tone(140.0, 300.0 + F64(posts) * 50.0, 0.4) }

pub fn splash() {
  for i, pitch in [420.0, 300.0, 200.0] { tone(pitch, pitch / 3.0, 0.25, delay: F64(i) * 0.13) }
}

pub fn sigh() { tune([523.3, 392.0]) }

pub fn fanfare() { tune([392.0, 523.3, 659.3, 784.0, 659.3, 784.0]) }

fn tune(notes: [F64]) {
  for i, pitch in notes { tone(pitch, pitch, 0.45, delay: F64(i) * 0.14) }
}

fn tone(from: F64, to: F64, seconds: F64, delay: F64 = 0.0) {
  // After a reload the rival may move before anyone clicks, and its notes would pile up until then.
  if not preferences.has_sound or not navigator.user_activation.has_been_active { return }
  if @audio is none and window.supports("AudioContext") { @audio = AudioContext() }
  context = @audio else return

  start = context.current_time + delay
  oscillator = OscillatorNode(context, type: :triangle)
  oscillator.frequency.set_value_at_time(from, start)
  oscillator.frequency.exponential_ramp_to_value_at_time(to, start + seconds)
  volume = GainNode(context)
  volume.gain.set_value_at_time(0.18, start)
  volume.gain.exponential_ramp_to_value_at_time(0.002, start + seconds)

  oscillator.connect(volume)
  volume.connect(context.destination)
  oscillator.start(start)
  oscillator.stop(start + seconds)
}
