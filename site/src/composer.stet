// Composes a pop song, two beats at a time.
import random { Rng }
import ./phrasebook { Groove, Motif }
import ./song { Beat, Instrument, Note, Song, beat_of, ticks_per_beat }

const major_scale = [0, 2, 4, 5, 7, 9, 11]
const octave = 12

// These are the steps of the scale that melodies are sung around.
const low_voice = 3
const high_voice = 7

pub type Section = intro | verse | chorus | bridge | outro

// Two beats, over one chord.
data Cell { chord: Int, motif: Motif, voice: Int, groove: Groove }

// All of a song's choruses are the same but for their last two beats.
pub fn compose(form: [Section], edit rng: Rng) -> Song {
  keynote = rng.between(60, 66)
  lead = pick([Instrument.bell, Instrument.reed, Instrument.pluck], edit rng)
  var beats = List<Beat>()
  for cell in cells_of(form, edit rng) {
    notes = cell.melody(keynote, lead) + cell.backing(keynote)
    beats.push(beat_of(notes, 0))
    beats.push(beat_of(notes, 1))
  }

  title_start = pick(phrasebook.title_starts, edit rng)
  title_end = pick(phrasebook.title_ends, edit rng)
  band = pick(phrasebook.bands, edit rng)
  Song { title: "{title_start} {title_end}", band, tempo: rng.between(104, 122), beats }
}

fn pick<T: Copy>(choices: [T], edit rng: Rng) -> T {
  rng.choice(choices) else panic("there's always something to choose from")
}

fn cells_of(form: [Section], edit rng: Rng) -> List<Cell> {
  verse_chords = pick(phrasebook.verse_chords, edit rng)
  verse_groove = pick(phrasebook.verse_grooves, edit rng)
  bridge_chords = pick(phrasebook.bridge_chords, edit rng)
  chorus_chords = pick(phrasebook.chorus_chords, edit rng)
  chorus_groove = pick(phrasebook.chorus_grooves, edit rng)
  var chorus = phrase(chorus_chords, high_voice, chorus_groove, edit rng)
  chorus[0].groove.cymbal = "x---"
  var endings = rng.sample(phrasebook.phrase_endings, form.size)

  var cells = List<Cell>()
  for section in form {
    match section {
      :intro => cells += intro()
      :verse => cells += phrase(verse_chords, low_voice, verse_groove, edit rng)
      :bridge => cells += phrase(bridge_chords, high_voice, phrasebook.bridge_groove, edit rng)
      :outro => cells += outro()
      :chorus => {
        chorus[3].motif =
          endings.pop() else panic("no form has more choruses than there are endings")
        cells += chorus
      }
    }
  }

  cells
}

// A phrase is a call, an answer, the call again over a new chord, and an ending.
fn phrase(chords: [Int], voice: Int, groove: Groove, edit rng: Rng) -> List<Cell> {
  pair = rng.sample(phrasebook.motifs, 2)
  motifs = [pair[0], pair[1], pair[0], pick(phrasebook.phrase_endings, edit rng)]
  List.filled_by(motifs.size, i => Cell { chord: chords[i], motif: motifs[i], voice, groove })
}

fn intro() -> List<Cell> {
  [
    Cell {
      chord: 0,
      motif: phrasebook.fanfare,
      voice: high_voice,
      groove: phrasebook.opening_groove,
    },
    Cell { chord: 4, motif: phrasebook.long_note, voice: high_voice, groove: phrasebook.drum_fill },
  ]
}

fn outro() -> List<Cell> {
  [
    Cell { chord: 4, motif: phrasebook.run_home, voice: high_voice, groove: phrasebook.drum_fill },
    Cell {
      chord: 0,
      motif: phrasebook.long_note,
      voice: high_voice,
      groove: phrasebook.last_chord,
    },
  ]
}

fn Cell.melody(self, keynote: Int, instrument: Instrument) -> List<Note> {
  home = nearest_in_chord(@voice, @chord)
  var notes = strike(@motif.rhythm, instrument)
  for i, edit note in notes {
    step = home + @motif.shape[i]

    // Only a short note between beats may leave the chord.
    is_passing = note.start % ticks_per_beat != 0 and note.end - note.start <= 2
    note.pitch = pitch_of(if is_passing { step } else { nearest_in_chord(step, @chord) }, keynote)
  }

  notes
}

fn Cell.backing(self, keynote: Int) -> List<Note> {
  var notes = strike(@groove.bass, :bass, pitch: pitch_of(@chord, keynote) - 2 * octave)
  for i, edit note in notes {
    if i % 2 == 1 { note.pitch += octave }
  }

  for interval in [0, 2, 4] {
    step = (@chord + interval) % major_scale.size
    notes += strike(@groove.keys, :keys, pitch: pitch_of(step, keynote) - octave)
  }

  notes += strike(@groove.kick, :kick) + strike(@groove.snare, :snare)
  notes + strike(@groove.hat, :hat) + strike(@groove.cymbal, :cymbal)
}

fn strike(rhythm: Str, instrument: Instrument, pitch: Int = 0) -> List<Note> {
  var notes = List<Note>()
  for tick, sign in rhythm.bytes {
    if sign == 'x' {
      notes.push(Note { instrument, pitch, start: tick, end: tick + 1 })
    }

    if sign == '-' { notes[notes.size - 1].end += 1 }
  }

  notes
}

fn nearest_in_chord(step: Int, chord: Int) -> Int {
  match (step - chord).floor_mod(major_scale.size) {
    0 | 2 | 4 => step
    5 => step - 1
    else => step + 1
  }
}

fn pitch_of(step: Int, keynote: Int) -> Int {
  keynote
    + octave * step.floor_div(major_scale.size)
    + major_scale[step.floor_mod(major_scale.size)]
}
