// The game's sounds, which are all made on the spot. A larger bubble has a lower voice.
import browser
import ./rules/circle { Circle }
import ./rules/raft { Loss }
import ./rules/voyage { Ending }
import ./saved

// A browser allows sound only after a click or a key press, so this is made for the first note.
var audio: AudioContext? = none

// The notes of a pentatonic scale, in hertz, so that any run of bubbles makes a tune.
const scale = [880.0, 784.0, 659.3, 587.3, 523.3, 440.0, 392.0, 329.6, 293.7, 261.6]

fn pitch_of(circle: Circle) -> F64 { scale[((circle.radius - 89) / 26).clamp(0, scale.size - 1)] }

pub fn seal(circle: Circle) {
  pitch = pitch_of(circle)
  play(pitch * 0.6, pitch, seconds: 0.5, volume: 0.22)
}

// A snap, and then a falling note for each of the first few bubbles that it sets adrift.
pub fn pop(loss: Loss) {
  pitch = pitch_of(loss.popped.circle)
  play(pitch * 4.0, pitch, seconds: 0.07, volume: 0.2)
  for index in 0..min(loss.adrift.size, 6) {
    note = scale[index + 3] / 2.0
    play(note * 1.1, note, seconds: 0.4, volume: 0.12, delay: 0.1 + 0.09 * F64(index))
  }
}

pub fn ending(how: Ending) {
  tune = if how == :saw_dawn { [9, 7, 6, 4, 2] } else { [5, 6, 7, 8, 9] }
  octave = if how == :saw_dawn { 1.0 } else { 0.5 }
  for index, step in tune {
    note = scale[step] * octave
    play(note, note, seconds: 1.2, volume: 0.15, delay: 0.16 * F64(index))
  }
}

fn play(from: F64, to: F64, seconds: F64 = 0.3, volume: F64 = 0.2, delay: F64 = 0.0) {
  claim start_note.calls.size == if old saved.is_muted { 0 } else { 1 }

  if not saved.is_muted { start_note(from, to, seconds, volume, delay) }
}

// One note, which slides from one pitch to another and dies away.
fn start_note(from: F64, to: F64, seconds: F64, volume: F64, delay: F64) {
  if @audio is none and window.supports("AudioContext") { @audio = AudioContext() }
  context = @audio else return
  start = context.current_time + delay
  tone = OscillatorNode(context, frequency: from, type: :sine)
  tone.frequency.set_value_at_time(from, start)
  tone.frequency.exponential_ramp_to_value_at_time(to, start + 0.06)
  loudness = GainNode(context)
  loudness.gain.set_value_at_time(0.001, start)
  loudness.gain.exponential_ramp_to_value_at_time(volume, start + 0.008)
  loudness.gain.exponential_ramp_to_value_at_time(0.001, start + seconds)
  tone.connect(loudness)
  loudness.connect(context.destination)
  tone.start(start)
  tone.stop(start + seconds)
}
