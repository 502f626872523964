// Finds where a finished tape could be cut with fewer splices.
import ./fewest { right_pieces }
import ./plan { Piece, has_plan }
import ./scrap { Scrap }
import ./song { Song }
import ./tape

// The beats from `start` up to `end`.
pub data Stretch { start: Int, end: Int } where 0 <= start < end

pub fn Stretch.length(self) -> Int { @end - @start }

// Gives the shortest stretch that has a recut, and the earliest of those that tie.
pub fn stretch_to_recut(song: Song, scraps: [Scrap]) -> Stretch? {
  splices = try tape.score(song, scraps)
  length = song.beats.size
  right = right_pieces(song, scraps)
  heard = pieces_heard(scraps, length)
  var shortest = Stretch { start: 0, end: length }
  if not has_plan(choices_for(shortest, right, heard), splices - 1) { return none }

  // If a stretch has no recut then nor has any part of it, so one miss settles each start.
  for start in 0..length {
    while shortest.length() > 1 {
      shorter = Stretch { start, end: min(start + shortest.length() - 1, length) }
      if not has_plan(choices_for(shorter, right, heard), splices - 1) { break }
      shortest = shorter
    }
  }

  shortest
}

fn pieces_heard(scraps: [Scrap], length: Int) -> List<Piece> {
  List.filled_by(length, at => {
    lane = tape.lane_at(scraps, at) else panic("a finished tape has no gaps")
    Piece { lane, left: scraps[lane].place.left }
  })
}

// Outside the stretch there's no choice. A scrap that's heard there can't slide, and ruling that
// out here spares the search a lot of dead ends.
fn choices_for(stretch: Stretch, right: [List<Piece>], heard: [Piece]) -> List<List<Piece>> {
  var pinned = Map<Int, Int>()
  for at, piece in heard {
    if not (stretch.start <= at < stretch.end) { pinned[piece.lane] = piece.left }
  }

  List.filled_by(heard.size, at => {
    if not (stretch.start <= at < stretch.end) { return [heard[at]] }
    right[at].filter(piece => (pinned.get(piece.lane) else piece.left) == piece.left)
  })
}
