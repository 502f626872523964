// A song, its scraps as the player finds them, and one way to put them together.
import random { Rng }
import ./composer { compose }
import ./level { Level }
import ./scrap { Place, Scrap }
import ./song { Song }
import ./takes { is_clean_at }
import ./tape { is_finished }

pub data Puzzle { song: Song, scraps: List<Scrap>, answer: List<Scrap> }

// The same level and number always give the same puzzle.
pub fn deal(level: Level, number: Int) -> Puzzle {
  // Every beat of the song survives clean on at least one scrap.
  claim every beat in 0..result.song.beats.size {
    any scrap in result.scraps { is_clean_at(scrap.recording, beat) }
  }

  // Nobody is given a puzzle that can't be finished.
  claim is_finished(result.song, result.answer)
  claim have_same_recordings(result.scraps, result.answer)

  var rng = random.stream(number, Int(level))
  song = compose(level.form(), edit rng)
  answer = takes.record(level, song.beats.size, edit rng)
  scraps = jumbled(answer, edit rng)
  prove every beat in 0..song.beats.size {
    tape.lane_at(answer, beat) is some(lane) and is_clean_at(scraps[lane].recording, beat)
  }

  Puzzle { song, scraps, answer }
}

// Par is how many splices the answer has. Some songs can be done in fewer.
pub fn Puzzle.par(self) -> Int {
  claim result == tape.splice_count(@answer, @song.beats.size)

  tape.splices(@answer, @song.beats.size).size
}

pub spec fn have_same_recordings(these: [Scrap], those: [Scrap]) -> Bool {
  these.size == those.size and every lane in 0..these.size {
    these[lane].recording == those[lane].recording
      and these[lane].tape_length == those[lane].tape_length
  }
}

// The opening stays on the tape, to start from. The rest are scattered, and half are turned around.
fn jumbled(answer: [Scrap], edit rng: Rng) -> List<Scrap> {
  claim have_same_recordings(result, answer)

  turned = rng.sample(List.filled_by(answer.size - 1, i => i + 1), answer.size / 2)
  var scraps = List<Scrap>()
  for lane, scrap in answer {
    is_opening = lane == 0
    start = if is_opening { 0 } else { away_from_home(scrap, edit rng) }
    end = start + scrap.size()
    place = Place { left: start, start, end, is_backward: turned.has(lane), is_on_tape: is_opening }
    scraps.push(Scrap { ..scrap, place })
  }

  scraps
}

fn away_from_home(scrap: Scrap, edit rng: Rng) -> Int {
  start = rng.below(scrap.tape_length - scrap.size())
  if start < scrap.recording.first { start } else { start + 1 }
}
