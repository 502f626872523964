// The sound of each instrument. A sample depends only on its note and on how long that has been
// sounding, so a held note carries on smoothly from one beat into the next, even across a splice.
import math { tau }
import ./song { Instrument, Note }

const attack_seconds = 0.003
const release_seconds = 0.025

// How loud each instrument starts, and how quickly it dies away. Every note dies away, which is how
// the ear can tell that a scrap is backward.
table dynamics(instrument: Instrument) -> (F64, F64) {
  :bell   => (0.30, 3.0)
  :reed   => (0.22, 1.8)
  :pluck  => (0.28, 3.0)
  :keys   => (0.055, 2.5)
  :bass   => (0.17, 2.5)
  :kick   => (0.30, 14.0)
  :snare  => (0.17, 20.0)
  :hat    => (0.05, 38.0)
  :cymbal => (0.07, 5.0)
}

// How loud a note is `age` seconds in, if it lasts for `length` seconds.
pub fn envelope(instrument: Instrument, age: F64, length: F64) -> F64 {
  if age < 0.0 or age >= length { return 0.0 }
  (level, decay) = dynamics(instrument)
  edge = min(age / attack_seconds, (length - age) / release_seconds)
  level * min(edge, 1.0) * (-decay * age).exp()
}

pub fn frequency(note: Note) -> F64 { 440.0 * (F64(note.pitch - 69) / 12.0).exp2() }

// The pitched instruments are each one sine wave bent by another, as on a keyboard of the 1980s.
pub fn wave(instrument: Instrument, hertz: F64, age: F64) -> F64 {
  phase = tau * hertz * age
  match instrument {
    :bell => bent(phase, 3.0, 0.3 + 1.3 * (-7.0 * age).exp())
    :reed => bent(phase + min(age, 0.5) * (tau * 5.5 * age).sin(), 2.0, 1.1)
    :pluck => bent(phase, 1.0, 0.8 + 2.0 * (-10.0 * age).exp())
    :keys => bent(phase, 1.0, 1.2)
    :bass => bent(phase, 1.0, 0.9 + 1.2 * (-12.0 * age).exp())
    :kick => (tau * (50.0 * age + 3.5 * (1.0 - (-32.0 * age).exp()))).sin()
    :snare => 0.7 * noise(age) + 0.3 * (tau * 190.0 * age).sin()
    :hat | :cymbal => noise(age) * (tau * 9000.0 * age).sin()
  }
}

fn bent(phase: F64, ratio: F64, depth: F64) -> F64 { (phase + depth * (ratio * phase).sin()).sin() }

// A hiss from -1 to 1 that's the same every time. It takes a new value 12,000 times a second.
pub fn noise(age: F64) -> F64 {
  scrambled = ((age * 12_000.0).floor() * 12.9898).sin() * 43_758.5453
  2.0 * (scrambled - scrambled.floor()) - 1.0
}
