// The machine's sounds. A crossing's place sets its note, so an endless run plays an endless tune.
import browser

import ./rules/grid { Cell, rows }

// The semitones of a pentatonic scale, in which any notes sound well together.
const scale = [0, 2, 4, 7, 9]

pub var is_on = false

// A browser allows sound only after a click or a key press, so this is made when it's turned on.
var audio: AudioContext? = none

pub fn toggle() {
  @is_on = not @is_on
  if @audio is none and window.supports("AudioContext") { @audio = AudioContext() }
  ring(pitch(5), 0.1, 0.4)
}

// Crossings that are higher on the board ring higher.
pub fn near_miss(cell: Cell) {
  ring(pitch(rows - 1 - cell.row + cell.column / 4), 0.09, 0.7)
}

pub fn crash() {
  for frequency in [98.0, 139.0, 1850.0, 2490.0] { ring(frequency, 0.16, 0.35) }
}

pub fn seal() {
  for index, step in [0, 2, 3, 5, 7] { ring(pitch(step), 0.12, 1.8, delay: 0.09 * F64(index)) }
}

// The frequency that's some steps up the scale from middle C.
fn pitch(step: Int) -> F64 {
  semitones = 12 * (step / scale.size) + scale[step % scale.size]
  261.63 * 2.0.pow(F64(semitones) / 12.0)
}

fn ring(frequency: F64, loudness: F64, seconds: F64, delay: F64 = 0.0) {
  if not @is_on { return }
  context = @audio else return
  start = context.current_time + delay
  tone = OscillatorNode(context, frequency: frequency, type: :triangle)
  volume = GainNode(context)
  volume.gain.set_value_at_time(0.0, start)
  volume.gain.linear_ramp_to_value_at_time(loudness, start + 0.004)
  volume.gain.exponential_ramp_to_value_at_time(0.001, start + seconds)
  tone.connect(volume)
  volume.connect(context.destination)
  tone.start(start)
  tone.stop(start + seconds)
}

expect (pitch(4) - 440.0).abs() < 0.1 and (pitch(9) - 880.0).abs() < 0.1
