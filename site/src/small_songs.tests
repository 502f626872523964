// A slow model of the tightest cut. It makes up songs so small that every way to arrange their
// scraps can be tried, and judges those by the tape's own rules.
import random { Rng }
import ./scrap { Place, Recording, Scrap }
import ./song { Beat, Note, Song }
import ./tape

const length = 6

// `tapes` has every arrangement that finishes the song, and there may be none. A backward scrap can
// only lie hidden, so just one backward place is tried for each.
pub data SmallSong { song: Song, tapes: List<List<Scrap>> }

// With so few pitches, most scraps fit in several places.
pub fn small_song(edit rng: Rng) -> SmallSong {
  var beats = List<Beat>()
  for _ in 0..length {
    beats.push(Beat { notes: [Note { instrument: :bell, pitch: rng.below(3), start: 0, end: 4 }] })
  }

  song = Song { title: "", band: "", tempo: 100, beats }
  sizes = if rng.chance(0.5) { [6, 3, 2][..] } else { [4, 3, 2, 1][..] }
  var tapes: List<List<Scrap>> = [[]]
  for size in rng.sample(sizes, sizes.size) {
    var chatter = List<Bool>()
    for _ in 0..size { chatter.push(rng.chance(0.2)) }
    recording = Recording { take_number: 1, first: rng.between(0, length - size), chatter }
    var ways = every_way_to_lay(recording)
    ways.push(ways[rng.below(ways.size)].after(:reverse))
    tapes = tapes.flat_map(others => ways.map(scrap => others + [scrap]))
  }

  SmallSong { song, tapes: tapes.filter(scraps => tape.is_finished(song, scraps)) }
}

// The first way is to leave it off the tape.
fn every_way_to_lay(recording: Recording) -> List<Scrap> {
  var places: List<Place> = [Place { left: 0, start: 0, end: 1 }]
  for start in 0..length {
    for end in start + 1..=length {
      for left in end - recording.chatter.size..=start {
        places.push(Place { left, start, end, is_on_tape: true })
      }
    }
  }

  places.map(place => Scrap { recording, place, tape_length: length })
}

pub fn splices_in(scraps: [Scrap]) -> Int { tape.splices(scraps, scraps[0].tape_length).size }

// The beats at which two tapes don't play the same beat of the same scrap.
pub fn beats_changed(before: [Scrap], after: [Scrap]) -> List<Int> {
  List.filled_by(before[0].tape_length, at => at).filter(at => {
    tape.lane_at(before, at) != tape.lane_at(after, at)
      or tape.frame_at(before, at) != tape.frame_at(after, at)
  })
}

// Every recut of the beats from `start` up to `end`.
pub fn SmallSong.recuts(self, scraps: [Scrap], start: Int, end: Int) -> List<List<Scrap>> {
  @tapes.filter(other => {
    splices_in(other) < splices_in(scraps)
      and beats_changed(scraps, other).all(at => start <= at < end)
  })
}

pub fn SmallSong.stretch_to_recut(self, scraps: [Scrap]) -> (Int, Int)? {
  for size in 1..=length {
    for start in 0..=length - size {
      if not @recuts(scraps, start, start + size).is_empty() { return (start, start + size) }
    }
  }

  none
}

pub fn lanes_changed(before: [Scrap], after: [Scrap]) -> List<Int> {
  List.filled_by(before.size, lane => lane).filter(lane => before[lane] != after[lane])
}
