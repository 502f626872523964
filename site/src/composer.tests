fn song_of(seed: u32) -> Song {
  var rng = random.new(seed)
  compose([:intro, :chorus, :verse, :chorus, :bridge, :chorus, :outro], edit rng)
}

test "choruses begin alike and end differently" (seed: u32) {
  beats = song_of(seed).beats
  expect beats.size == 48
  for (one, other) in [(4, 20), (4, 36), (20, 36)] {
    expect beats[one..one + 6] == beats[other..other + 6]
    expect beats[one + 6] != beats[other + 6]
  }
}

test "every beat has some melody to know it by" (seed: u32) {
  expect song_of(seed).beats.all(beat => beat.notes.any(note => note.is_melody()))
}

test "a seed always gives the same song, and the next gives another" {
  expect song_of(1) == song_of(1)
  expect song_of(1).beats != song_of(2).beats
}

test "a rhythm strikes, holds and rests" {
  expect strike("x--.xx-.", :bass).map(note => (note.start, note.end)) == [(0, 3), (4, 5), (5, 7)]
}

test "a held note is in both its beats, and its length shows only where it ends" {
  (shorter, longer) = (strike("x-----..", :bell), strike("x-------", :bell))
  expect beat_of(shorter, 0) == beat_of(longer, 0)
  expect beat_of(shorter, 1).notes == [Note { instrument: :bell, pitch: 0, start: -4, end: 2 }]
}

expect [-1, 0, 2, 7, 9].map(step => pitch_of(step, 60)) == [59, 60, 64, 72, 76]
expect [0, 1, 2, 3, 4, 5, 6].map(step => nearest_in_chord(step, 0)) == [0, 2, 2, 4, 4, 4, 7]
