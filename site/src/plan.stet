// Searches for what to play at each beat of a tape, so that it has few splices. It's told which
// pieces would do at each beat, and knows nothing about the sound.

// The scrap in this lane, running forward, and lined up so that untrimmed it would begin at `left`.
pub data Piece { lane: Int, left: Int }

// The beats from one splice to the next. A plan is a list of these, which covers the tape in order.
pub data Passage { piece: Piece, start: Int, end: Int }

// For each beat, `passages` has those that could start there, each going on for as long as it can.
// It takes at least `floors[at]` of them to get from a beat to the end of the tape.
type Search { passages: List<List<Passage>>, floors: List<Int> }

pub fn has_plan(choices: [List<Piece>], most_splices: Int) -> Bool {
  not Search(choices).finish([], 0, most_splices + 1, stops_at_first: true).is_empty()
}

// Gives the plans with the fewest splices. Each of their splices comes as late as it can.
pub fn tightest_plans(choices: [List<Piece>]) -> List<List<Passage>> {
  search = Search(choices)
  for count in 0..=choices.size {
    found = search.finish([], 0, count)
    if not found.is_empty() { return found }
  }

  panic("some plan finishes the tape")
}

fn Search.new(choices: [List<Piece>]) -> Search {
  var passages = List.filled(choices.size + 1, List<Passage>())
  var floors = List.filled(choices.size + 1, 0)
  for at in reverse 0..choices.size {
    passages[at] = choices[at].map(piece => longest_passage(piece, at, passages[at + 1]))

    // This lets a scrap be in several places at once, so a real plan may need more.
    floors[at] = 1 + (passages[at].map(passage => floors[passage.end]).min() else 0)
  }

  Search { passages, floors }
}

// `next` has the longest passages that start a beat later.
fn longest_passage(piece: Piece, start: Int, next: [Passage]) -> Passage {
  for rest in next {
    if rest.piece == piece { return Passage { piece, start, end: rest.end } }
  }

  Passage { piece, start, end: start + 1 }
}

// Gives the ways to carry on from `so_far`, which ends at `at`, in `most` more passages or fewer.
// Stopping a passage early never saves a splice, so that isn't tried.
fn Search.finish(
  self,
  so_far: [Passage],
  at: Int,
  most: Int,
  stops_at_first: Bool = false,
) -> List<List<Passage>> {
  if @floors[at] > most { return [] }
  if at == @passages.size - 1 { return [so_far] }

  var found = List<List<Passage>>()
  for passage in @passages[at] {
    if not can_follow(so_far, passage.piece) { continue }
    found += @finish(so_far + [passage], passage.end, most - 1, stops_at_first: stops_at_first)
    if stops_at_first and not found.is_empty() { break }
  }

  found
}

// A scrap lies in only one place. It can be heard again after others that patch it, but those then
// lie on top of it, and so can't come back.
fn can_follow(so_far: [Passage], piece: Piece) -> Bool {
  last = so_far.find_last_where(passage => passage.piece.lane == piece.lane) else return true
  if so_far[last].piece != piece { return false }
  for later in last + 1..so_far.size {
    for earlier in 0..last {
      if so_far[earlier].piece == so_far[later].piece { return false }
    }
  }

  true
}
