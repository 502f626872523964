// Turns a beat of tape into samples.
import ./announcer { Remark }
import ./band
import ./scrap { Frame }
import ./song { Note, Song, ticks_per_beat }

pub const sample_rate = 32_000

const music_level = 0.85

// The announcer turns the record down to talk over it.
const ducked_level = 0.35

pub fn samples_per_beat(song: Song) -> Int { sample_rate * 60 / song.tempo }

pub fn beat_seconds(song: Song) -> F64 { F64(samples_per_beat(song)) / F64(sample_rate) }

// Blank tape is silent.
pub fn sound_of(song: Song, heard: Frame?) -> List<F32> {
  var samples = List.filled(samples_per_beat(song), F32(0.0))
  frame = heard else return samples
  for note in song.beats[frame.beat].notes { add_note(edit samples, song, note, level_of(frame)) }
  if frame.has_chatter {
    add_remark(edit samples, song, Remark(frame.take_number, frame.beat))
  }

  if frame.is_backward { samples.reverse() }
  samples
}

// Roughly how loud `sound_of` is at some evenly spaced moments, without the work of making it.
pub fn outline_of(song: Song, frame: Frame, points: Int) -> List<F64> {
  remark = if frame.has_chatter { some(Remark(frame.take_number, frame.beat)) } else { none }
  var outline = List<F64>()
  for point in 0..points {
    part = (F64(point) + 0.5) / F64(points)
    var loudness = remark?.loudness(part) else 0.0
    for note in song.beats[frame.beat].notes {
      (start, length) = timing(song, note)
      loudness += level_of(frame)
        * band.envelope(note.instrument, part * beat_seconds(song) - start, length)
    }

    outline.push(loudness)
  }

  if frame.is_backward { outline.reverse() }
  outline
}

fn level_of(frame: Frame) -> F64 {
  if frame.has_chatter { ducked_level } else { music_level }
}

// When a note starts and how long it lasts, in seconds.
fn timing(song: Song, note: Note) -> (F64, F64) {
  tick = beat_seconds(song) / F64(ticks_per_beat)
  (F64(note.start) * tick, F64(note.end - note.start) * tick)
}

fn add_note(edit samples: List<F32>, song: Song, note: Note, level: F64) {
  (start, length) = timing(song, note)
  hertz = band.frequency(note)
  for i, edit sample in samples {
    age = F64(i) / F64(sample_rate) - start
    if age < 0.0 { continue }
    if age >= length { return }
    loudness = level * band.envelope(note.instrument, age, length)
    sample += F32(loudness * band.wave(note.instrument, hertz, age))
  }
}

fn add_remark(edit samples: List<F32>, song: Song, remark: Remark) {
  (size, seconds) = (F64(samples.size), beat_seconds(song))
  for i, edit sample in samples { sample += F32(remark.sample(F64(i) / size, seconds)) }
}
