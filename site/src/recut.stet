// Finds where a finished tape could be cut with fewer splices, and recuts it there.
import ./fewest { cut_of, finishes_with, has_all_right, plays, right_pieces }
import ./plan { Piece, can_be_laid, has_plan, keeps_to, passages_from, tightest_plans }
import ./rearrange { with_fewest_changes }
import ./scrap { Scrap, span_in_words }
import ./song { Song }
import ./tape { is_finished, is_on_top, splice_count }

// The beats from `start` up to `end`.
pub data Stretch { start: Int, end: Int } where 0 <= start < end

pub fn Stretch.length(self) -> Int { @end - @start }

pub fn Stretch.name(self) -> Text { span_in_words("Beat", @start, @end) }

fn Stretch.has(self, at: Int) -> Bool { @start <= at < @end }

// `other` is finished in fewer splices, and every beat outside the stretch still comes from the
// same beat of the same scrap.
pub spec fn is_recut(song: Song, scraps: [Scrap], stretch: Stretch, other: [Scrap]) -> Bool {
  length = song.beats.size
  finishes_with(song, scraps, other)
    and splice_count(other, length) < splice_count(scraps, length)
    and every at in 0..length {
      stretch.start <= at < stretch.end or sounds_the_same(scraps, other, at)
    }
}

pub spec fn sounds_the_same(scraps: [Scrap], other: [Scrap], at: Int) -> Bool {
  every lane in 0..scraps.size {
    if is_on_top(scraps, lane, at) {
      is_on_top(other, lane, at) and other[lane].frame_at(at) == scraps[lane].frame_at(at)
    }
  }
}

// Of two stretches, the first is shorter, or else is as long and starts no later.
pub spec fn comes_first(first: Stretch, second: Stretch) -> Bool {
  (first.end - first.start, first.start) <= (second.end - second.start, second.start)
}

// Gives the shortest stretch that has a recut, and the earliest of those that tie.
pub fn stretch_to_recut(song: Song, scraps: [Scrap]) -> Stretch? {
  // On a finished tape, there's a stretch for as long as any tape has fewer splices.
  claim if result is none and is_finished(song, scraps) {
    every other: List<Scrap> {
      if finishes_with(song, scraps, other) {
        splice_count(scraps, song.beats.size) <= splice_count(other, song.beats.size)
      }
    }
  }

  // No shorter stretch has a recut, and nor does an earlier one of the same length.
  claim if result is some(found) {
    is_finished(song, scraps) and found.end <= song.beats.size and every stretch: Stretch {
      every other: List<Scrap> {
        if stretch.end <= song.beats.size and is_recut(song, scraps, stretch, other) {
          comes_first(found, stretch)
        }
      }
    }
  }

  splices = try tape.score(song, scraps)
  length = song.beats.size
  right = right_pieces(song, scraps)
  heard = pieces_heard(scraps, length)
  var shortest = Stretch { start: 0, end: length }
  if not has_plan(choices_for(shortest, right, heard), splices - 1) {
    prove every other: List<Scrap> { not is_recut(song, scraps, shortest, other) } by {
      a_recut_is_a_cut(song, scraps, shortest, right, heard, other)
    }

    return none
  }

  // If a stretch has no recut then nor has any part of it, so one miss settles each start.
  for start in 0..length {
    while shortest.length() > 1 {
      invariant shortest.start <= start and shortest.end <= length
      invariant comes_first_so_far(song, scraps, shortest, start)

      shorter = Stretch { start, end: min(start + shortest.length() - 1, length) }
      if not has_plan(choices_for(shorter, right, heard), splices - 1) {
        prove every other: List<Scrap> { not is_recut(song, scraps, shorter, other) } by {
          a_recut_is_a_cut(song, scraps, shorter, right, heard, other)
        }

        break
      }

      shortest = shorter
    }
  }

  shortest
}

// No stretch that begins before `start` and has a recut comes ahead of `shortest`.
spec fn comes_first_so_far(song: Song, scraps: [Scrap], shortest: Stretch, start: Int) -> Bool {
  every stretch: Stretch {
    every other: List<Scrap> {
      if stretch.start < start
          and stretch.end <= song.beats.size
          and is_recut(song, scraps, stretch, other) {
        comes_first(shortest, stretch)
      }
    }
  }
}

// It saves as many splices as the stretch allows, and then changes as few scraps as it can.
pub fn recut(song: Song, scraps: [Scrap], stretch: Stretch) -> List<Scrap> {
  claim is_recut(song, scraps, stretch, result)
  claim every other: List<Scrap> {
    if is_recut(song, scraps, stretch, other) {
      splice_count(result, song.beats.size) <= splice_count(other, song.beats.size)
    }
  }

  before = tape.score(song, scraps) else panic("only a finished tape is recut")
  length = song.beats.size
  right = right_pieces(song, scraps)
  heard = pieces_heard(scraps, length)
  choices = choices_for(stretch, right, heard)
  plans = tightest_plans(choices)
  planned = plans[0].size - 1
  if planned >= before { panic("this stretch has a recut") }
  prove every other: List<Scrap> {
    if is_recut(song, scraps, stretch, other) { planned <= splice_count(other, length) }
  } by {
    a_recut_is_a_cut(song, scraps, stretch, right, heard, other)
  }

  arranged = with_fewest_changes(scraps, plans, choices)

  // A slip in the search mustn't spoil the player's tape.
  splices = tape.score(song, arranged) else panic("a recut leaves the tape finished")
  if splices != planned { panic("a recut follows its plan") }
  for at in 0..length {
    invariant every beat in 0..at {
      stretch.start <= beat < stretch.end or sounds_the_same(scraps, arranged, beat)
    }

    is_same = tape.lane_at(arranged, at) == tape.lane_at(scraps, at)
      and tape.frame_at(arranged, at) == tape.frame_at(scraps, at)
    if not is_same and not stretch.has(at) { panic("a recut keeps to its stretch") }
  }

  arranged
}

fn pieces_heard(scraps: [Scrap], length: Int) -> List<Piece> {
  claim result.size == length and plays(scraps, result)

  List.filled_by(length, at => {
    lane = tape.lane_at(scraps, at) else panic("a finished tape has no gaps")
    Piece { lane, left: scraps[lane].place.left }
  })
}

// The cut is right throughout, and differs from what's heard only inside the stretch.
spec fn stays_within(cut: [Piece], stretch: Stretch, right: [List<Piece>], heard: [Piece]) -> Bool {
  keeps_to(cut, right)
    and can_be_laid(cut)
    and cut.size == heard.size
    and every at in 0..cut.size { stretch.start <= at < stretch.end or cut[at] == heard[at] }
}

// Outside the stretch there's no choice. A scrap that's heard there can't slide, and ruling that
// out here spares the search a lot of dead ends.
fn choices_for(stretch: Stretch, right: [List<Piece>], heard: [Piece]) -> List<List<Piece>> {
  claim every cut: List<Piece> {
    if stays_within(cut, stretch, right, heard) { keeps_to(cut, result) }
  }

  var pinned = Map<Int, Int>()
  for at, piece in heard {
    invariant every lane, left in pinned {
      any beat in 0..at {
        not stretch.has(beat) and heard[beat].lane == lane and heard[beat].left == left
      }
    }

    if not stretch.has(at) { pinned[piece.lane] = piece.left }
  }

  List.filled_by(heard.size, at => {
    if not stretch.has(at) { return [heard[at]] }
    right[at].filter(piece => (pinned.get(piece.lane) else piece.left) == piece.left)
  })
}

// So the search of a stretch misses no recut of it.
proof fn a_recut_is_a_cut(
  song: Song,
  scraps: [Scrap],
  stretch: Stretch,
  right: [List<Piece>],
  heard: [Piece],
  other: [Scrap],
) {
  spec length = song.beats.size
  spec cut = cut_of(other, length)

  require right.size == length and heard.size == length and plays(scraps, heard)
  require every at, pieces in right { has_all_right(pieces, song, scraps, at) }

  claim if is_recut(song, scraps, stretch, other) {
    stays_within(cut, stretch, right, heard)
      and passages_from(cut, 0) <= splice_count(other, length) + 1
  }

  if is_recut(song, scraps, stretch, other) {
    fewest.a_finished_tape_is_a_cut(song, scraps, right, other)
  }
}
