// Searches for what to play at each beat of a tape, so that it has few splices. It's told which
// pieces would do at each beat, and knows nothing about the sound.

// The scrap in this lane, running forward, and lined up so that untrimmed it would begin at `left`.
pub data Piece { lane: Int, left: Int }

// The beats from one splice to the next. A plan is a list of these, which covers the tape in order.
pub data Passage { piece: Piece, start: Int, end: Int }

// For each beat, `passages` has those that could start there, each going on for as long as it can.
// It takes at least `floors[at]` of them to get from a beat to the end of the tape.
type Search { passages: List<List<Passage>>, floors: List<Size> }

// The claims compare the search's plans with every *cut*, which gives the piece for each beat.
pub spec fn keeps_to(cut: [Piece], choices: [List<Piece>]) -> Bool {
  cut.size == choices.size and every at in 0..cut.size { choices[at].has(cut[at]) }
}

// Each scrap lies in one place, and no two lie over each other.
pub spec fn can_be_laid(cut: [Piece]) -> Bool {
  every a in 0..cut.size {
    every c in a + 1..cut.size {
      if cut[a].lane == cut[c].lane {
        cut[a] == cut[c] and every b in a + 1..c {
          every d in c + 1..cut.size { cut[b] != cut[d] or cut[b] == cut[a] }
        }
      }
    }
  }
}

// How many passages a cut has, from this beat on.
pub spec fn passages_from(cut: [Piece], at: Int) -> Int {
  require at >= 0
  claim result >= 0

  if at >= cut.size { return 0 }
  goes_on = at + 1 < cut.size and cut[at + 1] == cut[at]
  passages_from(cut, at + 1) + if goes_on { 0 } else { 1 }
}

pub fn has_plan(choices: [List<Piece>], most_splices: Int) -> Bool {
  // It misses nothing.
  claim every cut: List<Piece> {
    if keeps_to(cut, choices) and can_be_laid(cut) and passages_from(cut, 0) <= most_splices + 1 {
      result
    }
  }

  not Search(choices).finish([], 0, most_splices + 1, stops_at_first: true).is_empty()
}

// Gives the plans with the fewest splices. Each of their splices comes as late as it can.
pub fn tightest_plans(choices: [List<Piece>]) -> List<List<Passage>> {
  claim every cut: List<Piece> {
    if keeps_to(cut, choices) and can_be_laid(cut) {
      every passages in result { passages.size <= passages_from(cut, 0) }
    }
  }

  search = Search(choices)
  for count in 0..choices.size + 1 {
    // The search misses nothing, so each count that it has given up on was too few for any cut.
    invariant every cut: List<Piece> {
      if keeps_to(cut, choices) and can_be_laid(cut) { count <= passages_from(cut, 0) }
    }

    found = search.finish([], 0, count)
    if not found.is_empty() { return found }
  }

  panic("some plan finishes the tape")
}

// Here the search can play what the cut does, and has less left to do afterward than the cut has
// now.
spec fn can_match(passages: [Passage], cut: [Piece], at: Int) -> Bool {
  require 0 <= at < cut.size

  passages.any(passage => passage.piece == cut[at]) and every passage in passages {
    passage.start == at
      and at < passage.end <= cut.size
      and (passage.piece != cut[at] or passages_from(cut, passage.end) < passages_from(cut, at))
  }
}

// That holds at each beat from `from` on, and no floor asks for more passages than the cut has.
spec fn keeps_up(passages: [List<Passage>], floors: [Size], cut: [Piece], from: Int) -> Bool {
  require from >= 0

  passages.size == cut.size + 1
    and floors.size == cut.size + 1
    and floors[cut.size] == 0
    and every at in from..cut.size {
      can_match(passages[at], cut, at) and floors[at] <= passages_from(cut, at)
    }
}

proof fn less_is_left_later(cut: [Piece], at: Int, later: Int) {
  about passages_from(cut, at), passages_from(cut, later)

  require 0 <= at <= later

  claim passages_from(cut, later) <= passages_from(cut, at)
}

fn Search.new(choices: [List<Piece>]) -> Search {
  claim every cut: List<Piece> {
    if keeps_to(cut, choices) { keeps_up(result.passages, result.floors, cut, 0) }
  }

  var passages = List.filled(choices.size + 1, List<Passage>())
  var floors: List<Size> = List.filled(choices.size + 1, 0)
  for at in reverse 0..choices.size {
    invariant passages.size == choices.size + 1 and passages[choices.size].is_empty()
    invariant every cut: List<Piece> {
      if keeps_to(cut, choices) { keeps_up(passages, floors, cut, at) }
    }

    passages[at] = choices[at].map(piece => longest_passage(piece, at, passages[at + 1]))

    // This lets a scrap be in several places at once, so a real plan may need more.
    floors[at] = 1 + (passages[at].map(passage => floors[passage.end]).min() else 0)
  }

  Search { passages, floors }
}

// `next` has the longest passages that start a beat later.
fn longest_passage(piece: Piece, start: Int, next: [Passage]) -> Passage {
  claim result.piece == piece and result.start == start
  claim if next.any(rest => rest.piece == piece) {
    any rest in next { rest.piece == piece and rest.end == result.end }
  } else {
    result.end == start + 1
  }

  for rest in next {
    if rest.piece == piece { return Passage { piece, start, end: rest.end } }
  }

  Passage { piece, start, end: start + 1 }
}

// These passages start before `at`, in order, and each starts with what the cut has there.
spec fn starts_like(so_far: [Passage], cut: [Piece], at: Int) -> Bool {
  every i, passage in so_far {
    0 <= passage.start < at
      and cut.get(passage.start) == passage.piece
      and every earlier in 0..i { so_far[earlier].start < passage.start }
  }
}

// The search has chosen as the cut does so far, and has passages enough for the rest of it.
spec fn Search.is_level_with(self, cut: [Piece], so_far: [Passage], at: Int, most: Int) -> Bool {
  keeps_up(@passages, @floors, cut, 0)
    and can_be_laid(cut)
    and starts_like(so_far, cut, at)
    and 0 <= at <= cut.size
    and passages_from(cut, at) <= most
}

// Gives the ways to carry on from `so_far`, which ends at `at`, in `most` more passages or fewer.
// Stopping a passage early never saves a splice, so that isn't tried.
fn Search.finish(
  self,
  so_far: [Passage],
  at: Int,
  most: Int,
  stops_at_first: Bool = false,
) -> List<List<Passage>> {
  claim every passages in result { passages.size <= so_far.size + most }
  claim every cut: List<Piece> {
    if @is_level_with(cut, so_far, at, most) { not result.is_empty() }
  }

  if @floors[at] > most { return [] }
  if at == @passages.size - 1 { return [so_far] }

  var found = List<List<Passage>>()
  for i, passage in @passages[at] {
    invariant every cut: List<Piece> {
      if found.is_empty() and @is_level_with(cut, so_far, at, most) {
        every tried in 0..i { @passages[at][tried].piece != cut[at] }
      }
    }

    if not can_follow(so_far, passage.piece) { continue }
    found += @finish(so_far + [passage], passage.end, most - 1, stops_at_first: stops_at_first)
    if stops_at_first and not found.is_empty() { break }
  }

  found
}

// A scrap lies in only one place. It can be heard again after others that patch it, but those then
// lie on top of it, and so can't come back.
fn can_follow(so_far: [Passage], piece: Piece) -> Bool {
  claim every cut: List<Piece> {
    every at in 0..cut.size {
      if can_be_laid(cut) and starts_like(so_far, cut, at) and cut[at] == piece { result }
    }
  }

  last = so_far.find_last_where(passage => passage.piece.lane == piece.lane) else return true
  if so_far[last].piece != piece { return false }
  for later in last + 1..so_far.size {
    for earlier in 0..last {
      if so_far[earlier].piece == so_far[later].piece { return false }
    }
  }

  true
}
