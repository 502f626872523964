// The fewest splices that a song can be finished in.
import ./plan { Passage, Piece, can_be_laid, keeps_to, passages_from, tightest_plans }
import ./puzzle { have_same_recordings }
import ./scrap { Place, Scrap }
import ./song { Song }
import ./tape { is_finished, is_on_top, is_splice, splice_count }

// The song is finished by `other`, which is these scraps in any places at all.
pub spec fn finishes_with(song: Song, scraps: [Scrap], other: [Scrap]) -> Bool {
  have_same_recordings(other, scraps) and is_finished(song, other)
}

// It doesn't matter how the scraps lie.
pub fn fewest_splices(song: Song, scraps: [Scrap]) -> Int {
  spec length = song.beats.size

  // Some tape reaches it, and no finished tape beats it.
  claim any other: List<Scrap> {
    finishes_with(song, scraps, other) and splice_count(other, length) == result
  }

  claim every other: List<Scrap> {
    if finishes_with(song, scraps, other) { result <= splice_count(other, length) }
  }

  tape.splices(tightest_tape(song, scraps), song.beats.size).size
}

pub fn tightest_tape(song: Song, scraps: [Scrap]) -> List<Scrap> {
  claim finishes_with(song, scraps, result)
  claim every other: List<Scrap> {
    if finishes_with(song, scraps, other) {
      splice_count(result, song.beats.size) <= splice_count(other, song.beats.size)
    }
  }

  right = right_pieces(song, scraps)
  passages = tightest_plans(right)[0]
  prove every other: List<Scrap> {
    if finishes_with(song, scraps, other) {
      passages.size <= splice_count(other, song.beats.size) + 1
    }
  } by {
    a_finished_tape_is_a_cut(song, scraps, right, other)
  }

  arranged = laid_out(scraps, passages)
  if tape.score(song, arranged) != passages.size - 1 { panic("any plan can be laid out") }
  arranged
}

// These pieces include every one that's right at this beat.
pub spec fn has_all_right(pieces: [Piece], song: Song, scraps: [Scrap], at: Int) -> Bool {
  every lane, scrap in scraps {
    every index, has_chatter in scrap.recording.chatter {
      if not has_chatter and song.beats.get(scrap.recording.first + index) == song.beats.get(at) {
        any piece in pieces { piece.lane == lane and piece.left == at - index }
      }
    }
  }
}

// For each beat of the tape, every way to line up a scrap so that it's right there.
pub fn right_pieces(song: Song, scraps: [Scrap]) -> List<List<Piece>> {
  claim result.size == song.beats.size
  claim every at, pieces in result { has_all_right(pieces, song, scraps, at) }

  List.filled_by(song.beats.size, at => pieces_right_at(song, scraps, at))
}

fn pieces_right_at(song: Song, scraps: [Scrap], at: Int) -> List<Piece> {
  claim has_all_right(result, song, scraps, at)

  var found = List<Piece>()
  for lane, scrap in scraps {
    for index, has_chatter in scrap.recording.chatter {
      if has_chatter or song.beats.get(scrap.recording.first + index) != song.beats.get(at) {
        continue
      }

      found.push(Piece { lane, left: at - index })
    }
  }

  found
}

// Each scrap runs from the first beat at which it's wanted to the last, so a patch starts later
// than the scrap that it mends, and lies on top. The scraps that aren't wanted are lifted.
pub fn laid_out(scraps: [Scrap], passages: [Passage]) -> List<Scrap> {
  claim have_same_recordings(result, scraps)

  List.filled_by(scraps.size, lane => {
    own = passages.filter(passage => passage.piece.lane == lane)
    first = own.first() else return scraps[lane].after(:lift)
    end = own[own.size - 1].end
    place = Place { left: first.piece.left, start: first.start, end, is_on_tape: true }
    Scrap { ..scraps[lane], place }
  })
}

// The scraps play this cut.
pub spec fn plays(scraps: [Scrap], cut: [Piece]) -> Bool {
  every at, piece in cut {
    is_on_top(scraps, piece.lane, at) and piece.left == scraps[piece.lane].place.left
  }
}

pub spec fn piece_on_top(scraps: [Scrap], at: Int) -> Piece {
  claim every top: Int {
    if is_on_top(scraps, top, at) { result.lane == top and result.left == scraps[top].place.left }
  }

  lane = range_list(0, scraps.size).find_where(top => is_on_top(scraps, top, at))
    else return Piece { lane: 0, left: 0 }
  Piece { lane, left: scraps[lane].place.left }
}

pub spec fn cut_of(scraps: [Scrap], length: Int) -> [Piece] {
  range_list(0, length).map(at => piece_on_top(scraps, at))
}

// So the search, which misses no cut, misses no finished tape.
pub proof fn a_finished_tape_is_a_cut(
  song: Song,
  scraps: [Scrap],
  right: [List<Piece>],
  other: [Scrap],
) {
  spec length = song.beats.size
  spec cut = cut_of(other, length)

  require finishes_with(song, scraps, other) and right.size == length
  require every at, pieces in right { has_all_right(pieces, song, scraps, at) }

  claim plays(other, cut) and keeps_to(cut, right) and can_be_laid(cut)
  claim passages_from(cut, 0) <= splice_count(other, length) + 1

  prove every at in 0..length {
    is_on_top(other, cut[at].lane, at) and right[at].has(cut[at])
  } by {
    prove tape.verdict(song, tape.frame_at(other, at), at) == :right
  }

  what_plays_can_be_laid(other, cut)
  passages_end_at_splices(other, cut, 0)
}

proof fn what_plays_can_be_laid(scraps: [Scrap], cut: [Piece]) {
  require plays(scraps, cut)
  claim can_be_laid(cut)
}

proof fn passages_end_at_splices(scraps: [Scrap], cut: [Piece], from: Int) {
  require plays(scraps, cut) and from >= 0
  claim passages_from(cut, from)
    <= range_list(from + 1, cut.size).count(at => is_splice(scraps, at)) + 1

  if from + 1 < cut.size { passages_end_at_splices(scraps, cut, from + 1) }
}
