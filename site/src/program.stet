// The three ways to listen, and what each plays next.
import ./scrap { Frame, Scrap }
import ./tape

pub type Program = tape(from: Int) | alone(lane: Int) | compare(lane: Int)

// A beat of the tape, and what each ear hears during it.
pub data Cue { at: Int, left: Frame?, right: Frame? }

// It's asked again for each beat, so a scrap that's moved is heard in its new place straight away.
pub fn Program.cue_after(self, scraps: [Scrap], length: Int, previous: Int?) -> Cue? {
  // The tape plays every beat in turn to its end, exactly as the scraps are arranged.
  claim if self is :tape(from) {
    at = if previous is some(beat) { beat + 1 } else { from }
    if result is some(cue) {
      cue.at == at < length and cue.left == tape.frame_at(scraps, cue.at) and cue.right == cue.left
    } else {
      at >= length
    }
  }

  next = previous.map(beat => beat + 1)
  match self {
    :tape(from) => {
      at = next else from
      if at < length { in_both_ears(at, tape.frame_at(scraps, at)) } else { none }
    }
    :alone(lane) => {
      at = max(next else 0, scraps[lane].place.start)
      in_both_ears(at, try scraps[lane].frame_at(at))
    }
    :compare(lane) => {
      cues = comparison(scraps, lane)
      cues.first_where(cue => cue.at >= (next else 0)) else cues[0]
    }
  }
}

fn in_both_ears(at: Int, frame: Frame?) -> Cue { Cue { at, left: frame, right: frame } }

// One scrap in the right ear and the rest of the tape in the left, over the beats that they share.
// If they share none, it's the whole scrap.
fn comparison(scraps: [Scrap], lane: Int) -> List<Cue> {
  others = scraps[..lane] + scraps[lane + 1..]
  var cues = List<Cue>()
  for at in scraps[lane].place.start..scraps[lane].place.end {
    cues.push(Cue { at, left: tape.frame_at(others, at), right: scraps[lane].frame_at(at) })
  }

  shared = cues.filter(cue => cue.left is not none)
  if shared.is_empty() { cues } else { shared }
}
