// The announcer, who burbles in syllables that are nearly words.
import math { tau }
import random
import ./band { noise }

// A vowel is the two pitches at which the mouth rings, in hertz.
const vowels: List<(F64, F64)> = [
  (730.0, 1090.0), (530.0, 1840.0), (300.0, 2250.0), (570.0, 840.0), (320.0, 870.0),
  (660.0, 1720.0),
]

// It glides from one vowel to another, while its pitch rises or falls by `lilt` hertz.
data Syllable { from: (F64, F64), to: (F64, F64), hertz: F64, lilt: F64, hiss: F64 }

// One beat's worth of talk.
pub type Remark { syllables: List<Syllable> }

pub fn Remark.new(take_number: Int, beat: Int) -> Remark {
  var rng = random.stream(take_number, beat), syllables = List<Syllable>()
  for _ in 0..rng.between(2, 4) {
    pair = rng.sample(vowels, 2)
    syllables.push(Syllable {
      from: pair[0],
      to: pair[1],
      hertz: F64(rng.between(105, 175)),
      lilt: F64(rng.between(-35, 45)),
      hiss: if rng.chance(0.35) { 0.5 } else { 0.0 },
    })
  }

  Remark { syllables }
}

// `part` is how far through the beat it is, from 0 up to 1.
pub fn Remark.loudness(self, part: F64) -> F64 {
  (_, progress) = @syllable_at(part)
  0.6 * min(1.0, 6.0 * progress * (1.0 - progress))
}

pub fn Remark.sample(self, part: F64, beat_seconds: F64) -> F64 {
  (syllable, progress) = @syllable_at(part)
  age = progress * beat_seconds / F64(@syllables.size)
  consonant = syllable.hiss * max(0.0, 1.0 - 4.0 * progress)
  @loudness(part) * (consonant * noise(age) + (1.0 - consonant) * syllable.voice(age, progress))
}

fn Remark.syllable_at(self, part: F64) -> (Syllable, F64) {
  position = part * F64(@syllables.size)
  (@syllables[position.floor().to_int_clamped(0, @syllables.size - 1)], position - position.floor())
}

// Each pulse of the throat sets the mouth ringing, and that has died away by the next.
fn Syllable.voice(self, age: F64, progress: F64) -> F64 {
  pulses = age * (@hertz + @lilt * progress / 2.0)
  within = pulses - pulses.floor()
  since_pulse = within / (@hertz + @lilt * progress)
  low = @from.0 + (@to.0 - @from.0) * progress
  high = @from.1 + (@to.1 - @from.1) * progress
  ring = 0.75 * (tau * low * since_pulse).sin() + 0.45 * (tau * high * since_pulse).sin()
  ring * (1.0 - within) * (1.0 - within)
}
