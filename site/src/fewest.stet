// The fewest splices that a song can be finished in.
import ./plan { Passage, Piece, tightest_plans }
import ./scrap { Place, Scrap }
import ./song { Song }
import ./tape

// It doesn't matter how the scraps lie.
pub fn fewest_splices(song: Song, scraps: [Scrap]) -> Int {
  tape.splices(tightest_tape(song, scraps), song.beats.size).size
}

pub fn tightest_tape(song: Song, scraps: [Scrap]) -> List<Scrap> {
  passages = tightest_plans(right_pieces(song, scraps))[0]
  arranged = laid_out(scraps, passages)
  if tape.score(song, arranged) != passages.size - 1 { panic("any plan can be laid out") }
  arranged
}

// For each beat of the tape, every way to line up a scrap so that it's right there.
pub fn right_pieces(song: Song, scraps: [Scrap]) -> List<List<Piece>> {
  List.filled_by(song.beats.size, at => pieces_right_at(song, scraps, at))
}

fn pieces_right_at(song: Song, scraps: [Scrap], at: Int) -> List<Piece> {
  var found = List<Piece>()
  for lane, scrap in scraps {
    for index, has_chatter in scrap.recording.chatter {
      if has_chatter or song.beats.get(scrap.recording.first + index) != song.beats.get(at) {
        continue
      }

      found.push(Piece { lane, left: at - index })
    }
  }

  found
}

// Each scrap runs from the first beat at which it's wanted to the last, so a patch starts later
// than the scrap that it mends, and lies on top. The scraps that aren't wanted are lifted.
pub fn laid_out(scraps: [Scrap], passages: [Passage]) -> List<Scrap> {
  List.filled_by(scraps.size, lane => {
    own = passages.filter(passage => passage.piece.lane == lane)
    first = own.first() else return scraps[lane].after(:lift)
    end = own[own.size - 1].end
    place = Place { left: first.piece.left, start: first.start, end, is_on_tape: true }
    Scrap { ..scraps[lane], place }
  })
}
