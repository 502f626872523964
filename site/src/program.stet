// The three ways to listen, and what each plays next.
import ./scrap { Frame, Move, Place, Scrap }
import ./tape { is_above, lies_at }

pub type Program = tape(from: Int) | alone(lane: Int) | compare(lane: Int)

// A beat of the tape, and what each ear hears during it.
pub data Cue { at: Int, left: Frame?, right: Frame? }

// The beat of the tape that a program has got to, while the scraps lie like this.
pub data Bookmark { at: Int, scraps: List<Scrap> }

// Some scrap other than this lane's is on the tape at this beat.
spec fn is_shared(scraps: [Scrap], lane: Int, at: Int) -> Bool {
  any other in 0..scraps.size { other != lane and lies_at(scraps[other].place, at) }
}

// Compare loops over the beats that a scrap shares with the rest. If it shares none, it's all of
// them.
spec fn is_compared(scraps: [Scrap], lane: Int, at: Int) -> Bool {
  place = scraps[lane].place
  shares_none = every beat in place.start..place.end { not is_shared(scraps, lane, beat) }
  place.start <= at < place.end and (is_shared(scraps, lane, at) or shares_none)
}

// It skips none of those beats, and goes back to the first only after the last.
spec fn is_next_compared(scraps: [Scrap], lane: Int, previous: Int, at: Int) -> Bool {
  is_compared(scraps, lane, at) and every beat in 0..scraps[lane].tape_length {
    if is_compared(scraps, lane, beat) {
      if at > previous { not (previous < beat < at) } else { at <= beat <= previous }
    }
  }
}

// This scrap would be on top if the one in `lane` were taken off the tape.
spec fn is_top_of_rest(scraps: [Scrap], lane: Int, top: Int, at: Int) -> Bool {
  top != lane and lies_at(scraps[top].place, at) and every other in 0..scraps.size {
    if other != lane and other != top and lies_at(scraps[other].place, at) {
      is_above(scraps, top, other)
    }
  }
}

// The right ear has the scrap, and the left has what the tape would play without it.
spec fn compares(scraps: [Scrap], lane: Int, cue: Cue) -> Bool {
  cue.right == scraps[lane].frame_at(cue.at)
    and if is_shared(scraps, lane, cue.at) {
      any top in 0..scraps.size {
        is_top_of_rest(scraps, lane, top, cue.at) and cue.left == scraps[top].frame_at(cue.at)
      }
    } else {
      cue.left is none
    }
}

// It's asked again for each beat, so a scrap that's moved is heard in its new place straight away.
pub fn Program.cue_after(self, scraps: [Scrap], length: Int, previous: Int?) -> Cue? {
  // The tape plays every beat in turn to its end, exactly as the scraps are arranged.
  claim if self is :tape(from) {
    at = if previous is some(beat) { beat + 1 } else { from }
    if result is some(cue) {
      cue.at == at < length and cue.left == tape.frame_at(scraps, cue.at) and cue.right == cue.left
    } else {
      at >= length
    }
  }

  // Listen plays its scrap's first kept beat after `previous`, in both ears, or else stops.
  claim if self is :alone(lane) {
    place = scraps[lane].place
    at = if previous is some(beat) and beat >= place.start { beat + 1 } else { place.start }
    if result is some(cue) {
      cue.at == at < place.end
        and cue.left == scraps[lane].frame_at(cue.at)
        and cue.right == cue.left
    } else {
      at >= place.end
    }
  }

  // Compare goes round its loop until it's stopped.
  claim if self is :compare(lane) {
    result is some(cue) and is_next_compared(scraps, lane, previous else -1, cue.at)
  }

  claim if self is :compare(lane) and result is some(cue) { compares(scraps, lane, cue) }

  next = previous.map(beat => beat + 1)
  match self {
    :tape(from) => {
      at = next else from
      if at < length { in_both_ears(at, tape.frame_at(scraps, at)) } else { none }
    }
    :alone(lane) => {
      at = max(next else 0, scraps[lane].place.start)
      in_both_ears(at, try scraps[lane].frame_at(at))
    }
    :compare(lane) => {
      cues = comparison(scraps, lane)
      cues.first_where(cue => cue.at >= (next else 0)) else cues[0]
    }
  }
}

// The same beats are kept, the same way round, wherever they now lie.
spec fn is_only_slid(before: Place, after: Place) -> Bool {
  after.left - before.left == after.start - before.start == after.end - before.end
    and after.is_backward == before.is_backward
}

// Brings a bookmark up to date after a move, so that what's playing goes on from the right beat.
// Only Listen's ever moves, since it follows a scrap and not the tape.
pub fn Program.carry(self, bookmark: Bookmark, moved: [Scrap]) -> Bookmark {
  claim result.scraps == moved

  // The tape and Compare keep their place on the tape.
  claim if self is not :alone(_) { result.at == bookmark.at }

  // However far its scrap is slid, Listen stays at the same beat of that scrap.
  claim if self is :alone(lane) and is_only_slid(bookmark.scraps[lane].place, moved[lane].place) {
    result.at - moved[lane].place.start == bookmark.at - bookmark.scraps[lane].place.start
  }

  // After any other move, Listen keeps its place on the tape too.
  claim every move: Move {
    if self is :alone(lane)
        and move is not :slide(_)
        and moved[lane] == bookmark.scraps[lane].after(move) {
      result.at == bookmark.at
    }
  }

  slid = if self is :alone(lane) { moved[lane].slid_since(bookmark.scraps[lane]) } else { 0 }
  Bookmark { at: bookmark.at + slid, scraps: moved }
}

fn in_both_ears(at: Int, frame: Frame?) -> Cue { Cue { at, left: frame, right: frame } }

// One scrap in the right ear and the rest of the tape in the left, over the beats that they share.
// If they share none, it's the whole scrap.
fn comparison(scraps: [Scrap], lane: Int) -> List<Cue> {
  claim every cue in result {
    is_compared(scraps, lane, cue.at) and compares(scraps, lane, cue)
  }

  claim every at: Int {
    if is_compared(scraps, lane, at) {
      any cue in result { cue.at == at }
    }
  }

  claim is_in_order(result)

  var others: List<Scrap> = copy scraps
  others[lane] = scraps[lane].after(:lift)
  place = scraps[lane].place
  var cues = List<Cue>()
  for at in place.start..place.end {
    invariant cues.size == at - place.start
    invariant every i, cue in cues { cue.at == place.start + i }
    invariant every cue in cues { compares(scraps, lane, cue) }
    invariant every cue in cues { (cue.left is not none) == is_shared(scraps, lane, cue.at) }

    cues.push(Cue { at, left: tape.frame_at(others, at), right: scraps[lane].frame_at(at) })
  }

  prove every at in place.start..place.end { cues[at - place.start].at == at }
  shared = cues.filter(cue => cue.left is not none)
  if shared.is_empty() { cues } else { shared }
}

spec fn is_in_order(cues: [Cue]) -> Bool {
  every later in 0..cues.size {
    every earlier in 0..later { cues[earlier].at < cues[later].at }
  }
}
