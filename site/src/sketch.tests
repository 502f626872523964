import ./song { Beat, Note }

// A short low note, and then a longer high one, over a bass.
const tune = Song {
  title: "",
  band: "",
  tempo: 120,
  beats: [
    Beat {
      notes: [
        Note { instrument: :bell, pitch: 60, start: 0, end: 1 },
        Note { instrument: :bell, pitch: 72, start: 1, end: 3 },
        Note { instrument: :bass, pitch: 36, start: 0, end: 1 },
      ],
    },
  ],
}

const forward = Frame { take_number: 2, beat: 0, is_backward: false, has_chatter: false }
const backward = Frame { ..forward, is_backward: true }
const spoiled = Frame { ..forward, has_chatter: true }

test "runs break at chatter, at gaps and between takes" {
  found =
    runs([forward, forward, spoiled, none, none, forward, Frame { ..forward, take_number: 3 }])
  expect found.map(run => (run.take_number else 0, run.has_chatter, run.beats))
    == [(2, false, 2), (2, true, 1), (0, false, 2), (2, false, 1), (3, false, 1)]
}

test "the melody is drawn as it's heard" {
  expect melody(tune, [forward]) == "M0 90h3M4 10h7"
  expect melody(tune, [none, spoiled, backward]) == "M45 90h3M37 10h7"
}

test "the waveform is tall where the notes are, and flat where it's silent" {
  path = waveform(tune, [forward, none, backward])
  for point in ["L0.5 31", "L0.5 69", "L15.5 50", "L20.5 50", "L32.5 50", "L47.5 31"] {
    expect path.contains(point)
  }
}
