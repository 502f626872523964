import math { tau }
import random
import ./composer { compose }
import ./song { Instrument, beat_of }

fn song_of(seed: Int) -> Song {
  var rng = random.new(seed)
  compose([:chorus, :chorus], edit rng)
}

// One note that's held for two beats.
fn held(instrument: Instrument, pitch: Int) -> Song {
  notes = [Note { instrument, pitch, start: 0, end: 8 }]
  Song { title: "", band: "", tempo: 120, beats: [beat_of(notes, 0), beat_of(notes, 1)] }
}

fn clean(beat: Int) -> Frame {
  Frame { take_number: 1, beat, is_backward: false, has_chatter: false }
}

fn peak(samples: [F32]) -> F64 {
  var most = 0.0
  for sample in samples { most = max(most, F64(sample).abs()) }
  most
}

fn strength_at(samples: [F32], hertz: F64) -> F64 {
  var across = 0.0, up = 0.0
  for i, sample in samples {
    angle = tau * hertz * F64(i) / 32_000.0
    across += F64(sample) * angle.cos()
    up += F64(sample) * angle.sin()
  }

  (across * across + up * up).sqrt()
}

test "blank tape is a beat of silence" {
  expect sound_of(held(:bell, 69), none) == List.filled(16_000, F32(0.0))
}

test "a note is in tune" {
  instrument =
    each(Instrument.bell, Instrument.reed, Instrument.pluck, Instrument.keys, Instrument.bass)
  samples = sound_of(held(instrument, 72), clean(0))
  neighbors = max(strength_at(samples, 493.88), strength_at(samples, 554.37))
  expect strength_at(samples, 523.25) > 10.0 * neighbors
}

test "a held note doesn't click between its beats" {
  tune = held(:bass, 40)
  step = sound_of(tune, clean(1))[0] - sound_of(tune, clean(0))[15_999]
  expect F64(step).abs() < 0.003
}

test "the same notes sound the same in another take and another chorus" {
  tune = song_of(1)
  expect sound_of(tune, clean(2)) == sound_of(tune, Frame { ..clean(10), take_number: 4 })
  expect sound_of(tune, clean(6)) != sound_of(tune, clean(14))
}

test "a backward beat is its sound and its outline reversed, chatter and all" {
  tune = song_of(1)
  forward = Frame { ..clean(0), has_chatter: each(false, true) }
  backward = Frame { ..forward, is_backward: true }
  expect sound_of(tune, backward) == sound_of(tune, forward).reversed()
  expect outline_of(tune, backward, 8) == outline_of(tune, forward, 8).reversed()
}

test "chatter drowns a tune, and is different in each take" {
  tune = held(:bell, 72)
  spoiled = Frame { ..clean(0), has_chatter: true }
  expect peak(sound_of(tune, spoiled)) > 1.5 * peak(sound_of(tune, clean(0)))
  expect sound_of(tune, spoiled) != sound_of(tune, Frame { ..spoiled, take_number: 2 })
}

test "the loudest beat of a chorus can be heard, and doesn't clip" {
  loudest =
    peak(sound_of(song_of(each(0..12)), Frame { ..clean(0), has_chatter: each(false, true) }))
  expect 0.3 < loudest < 1.0
}

test "the outline follows the sound" {
  tune = held(:bell, 72)
  samples = sound_of(tune, clean(0))
  for point, loudness in outline_of(tune, clean(0), 8) {
    expect (peak(samples[point * 2000 + 950..point * 2000 + 1050]) - loudness).abs() < 0.01
  }
}
