// A song is a list of beats, and each beat has all that's needed to play it. So two beats with the
// same notes sound exactly alike, wherever in the song they come from.

pub const ticks_per_beat = 4
pub const beats_per_bar = 4

pub type Instrument = bell | reed | pluck | keys | bass | kick | snare | hat | cymbal

// The pitch is a MIDI number. The times are ticks from the start of the beat, so a note that's held
// over from the beat before has a negative start.
pub data Note { instrument: Instrument, pitch: Int, start: Int, end: Int }

pub data Beat { notes: List<Note> }

// The tempo is in beats a minute.
pub data Song { title: Text, band: Text, tempo: Int, beats: List<Beat> }

pub fn Note.is_melody(self) -> Bool { @instrument is :bell | :reed | :pluck }

// Gives one beat of a longer passage.
pub fn beat_of(passage: [Note], index: Int) -> Beat {
  var notes = List<Note>()
  for note in passage {
    start = note.start - index * ticks_per_beat
    end = note.end - index * ticks_per_beat
    if start >= ticks_per_beat or end <= 0 { continue }

    // How long a note goes on after this beat can't be heard in it, so that mustn't tell two beats
    // apart.
    notes.push(Note { ..note, start, end: min(end, ticks_per_beat + 1) })
  }

  Beat { notes }
}
