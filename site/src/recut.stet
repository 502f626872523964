// Finds where a finished tape could be cut with fewer splices, and recuts it there.
import ./fewest { right_pieces }
import ./plan { Piece, has_plan, tightest_plans }
import ./rearrange { with_fewest_changes }
import ./scrap { Scrap }
import ./song { Song }
import ./tape

// The beats from `start` up to `end`.
pub data Stretch { start: Int, end: Int } where 0 <= start < end

pub fn Stretch.length(self) -> Int { @end - @start }

// People count beats from 1.
pub fn Stretch.name(self) -> Text {
  if @length() == 1 { "Beat {@end}" } else { "Beats {@start + 1} to {@end}" }
}

fn Stretch.has(self, at: Int) -> Bool { @start <= at < @end }

// Gives the shortest stretch that has a recut, and the earliest of those that tie.
pub fn stretch_to_recut(song: Song, scraps: [Scrap]) -> Stretch? {
  splices = try tape.score(song, scraps)
  length = song.beats.size
  right = right_pieces(song, scraps)
  heard = pieces_heard(scraps, length)
  var shortest = Stretch { start: 0, end: length }
  if not has_plan(choices_for(shortest, right, heard), splices - 1) { return none }

  // If a stretch has no recut then nor has any part of it, so one miss settles each start.
  for start in 0..length {
    while shortest.length() > 1 {
      shorter = Stretch { start, end: min(start + shortest.length() - 1, length) }
      if not has_plan(choices_for(shorter, right, heard), splices - 1) { break }
      shortest = shorter
    }
  }

  shortest
}

// It saves as many splices as the stretch allows, and then changes as few scraps as it can.
pub fn recut(song: Song, scraps: [Scrap], stretch: Stretch) -> List<Scrap> {
  length = song.beats.size
  choices = choices_for(stretch, right_pieces(song, scraps), pieces_heard(scraps, length))
  plans = tightest_plans(choices)
  arranged = with_fewest_changes(scraps, plans, choices)

  // A slip in the search mustn't spoil the player's tape.
  splices = tape.score(song, arranged) else panic("a recut leaves the tape finished")
  if splices != plans[0].size - 1 { panic("a recut follows its plan") }
  if splices >= tape.splices(scraps, length).size { panic("this stretch has a recut") }
  for at in 0..length {
    is_same = tape.lane_at(arranged, at) == tape.lane_at(scraps, at)
      and tape.frame_at(arranged, at) == tape.frame_at(scraps, at)
    if not is_same and not stretch.has(at) { panic("a recut keeps to its stretch") }
  }

  arranged
}

fn pieces_heard(scraps: [Scrap], length: Int) -> List<Piece> {
  List.filled_by(length, at => {
    lane = tape.lane_at(scraps, at) else panic("a finished tape has no gaps")
    Piece { lane, left: scraps[lane].place.left }
  })
}

// Outside the stretch there's no choice. A scrap that's heard there can't slide, and ruling that
// out here spares the search a lot of dead ends.
fn choices_for(stretch: Stretch, right: [List<Piece>], heard: [Piece]) -> List<List<Piece>> {
  var pinned = Map<Int, Int>()
  for at, piece in heard {
    if not stretch.has(at) { pinned[piece.lane] = piece.left }
  }

  List.filled_by(heard.size, at => {
    if not stretch.has(at) { return [heard[at]] }
    right[at].filter(piece => (pinned.get(piece.lane) else piece.left) == piece.left)
  })
}
