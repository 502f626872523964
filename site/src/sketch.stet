// Works out the drawing of a length of tape.
import ./scrap { Frame }
import ./song { Song, ticks_per_beat }
import ./synth

pub const beat_width = 16
pub const height = 100

// Some beats in a row that are drawn alike. Blank tape has no take.
pub data Run { take_number: Int?, has_chatter: Bool, beats: Int }

pub fn runs(frames: [Frame?]) -> List<Run> {
  var found = List<Run>()
  for frame in frames {
    run = Run {
      take_number: frame?.take_number,
      has_chatter: frame?.has_chatter else false,
      beats: 1,
    }

    if found.last() is some(last) and (Run { ..last, beats: 1 }) == run {
      found[found.size - 1].beats += 1
    } else {
      found.push(run)
    }
  }

  found
}

// An SVG path that goes along the top of the sound and back along the bottom.
pub fn waveform(song: Song, frames: [Frame?]) -> Text {
  middle = height / 2
  var heights = List<Int>()
  for heard in frames {
    outline = heard.map(frame => synth.outline_of(song, frame, beat_width))
      else List.filled(beat_width, 0.0)
    heights += outline.map(loudness => (loudness * F64(middle)).to_int_clamped(0, middle))
  }

  var path = "M0 {middle}"
  for x, rise in heights { path.add("L{x}.5 {middle - rise}") }
  for x, rise in reverse heights { path.add("L{x}.5 {middle + rise}") }
  path
}

// An SVG path with a dash for each note of the melody. Chatter hides the notes, as it does by ear.
pub fn melody(song: Song, frames: [Frame?]) -> Text {
  pitches =
    song.beats.flat_map(beat => beat.notes.filter(note => note.is_melody())).map(note => note.pitch)
  lowest = pitches.min() else return ""
  highest = pitches.max() else return ""
  tick_width = beat_width / ticks_per_beat
  margin = height / 10

  var path = ""
  for at, heard in frames {
    frame = heard else continue
    for note in song.beats[frame.beat].notes {
      if frame.has_chatter or not note.is_melody() { continue }

      // A note stops a little short, so that two at the same pitch don't look like one.
      from = max(note.start * tick_width, 0)
      to = min(note.end * tick_width - 1, beat_width)
      x = at * beat_width + if frame.is_backward { beat_width - to } else { from }
      y = margin + (height - 2 * margin) * (highest - note.pitch) / max(highest - lowest, 1)
      path.add("M{x} {y}h{to - from}")
    }
  }

  path
}
