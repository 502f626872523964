// Makes a tape follow a plan, and leaves as many of its scraps alone as it can.
import ./fewest { laid_out }
import ./plan { Passage, Piece }
import ./puzzle { have_same_recordings }
import ./scrap { Scrap }
import ./tape

// `plans` are the tightest for these choices, and the tape follows none of them yet. It takes the
// first of those that change the fewest scraps.
pub fn with_fewest_changes(
  scraps: [Scrap],
  plans: [List<Passage>],
  choices: [List<Piece>],
) -> List<Scrap> {
  claim have_same_recordings(result, scraps)

  var best = laid_out(scraps, plans[0])
  edges = edges_of(scraps)
  for latest in plans {
    for passages in with_earlier_splices(latest, choices, edges) {
      goal = laid_out(scraps, passages)
      while moved_toward(goal, scraps, passages, changes(scraps, best) - 1) is some(better) {
        best = better
      }
    }
  }

  best
}

fn changes(before: [Scrap], after: [Scrap]) -> Int {
  var count = 0
  for lane, scrap in before {
    if scrap.place != after[lane].place { count += 1 }
  }

  count
}

// A splice can come a beat later without troubling a scrap that's left alone, unless it's at one of
// these beats. The one before an end counts since, of two that start together, the shorter is
// heard.
fn edges_of(scraps: [Scrap]) -> Set<Int> {
  places = scraps.map(scrap => scrap.place).filter(place => place.is_on_tape)
  Set.of(places.flat_map(place => [place.start, place.end - 1, place.end]))
}

// Gives a plan, and every way to bring some of its splices back to an edge.
fn with_earlier_splices(
  latest: [Passage],
  choices: [List<Piece>],
  edges: Set<Int>,
) -> List<List<Passage>> {
  var plans: List<List<Passage>> = [latest]
  for i in 1..latest.size {
    so_far = copy plans
    for at in reverse latest[i - 1].start + 1..latest[i].start {
      if not choices[at].has(latest[i].piece) { break }
      if edges.has(at) { plans += so_far.map(passages => spliced_at(passages, i, at)) }
    }
  }

  plans
}

fn spliced_at(take passages: List<Passage>, i: Int, at: Int) -> List<Passage> {
  passages[i - 1].end = at
  passages[i].start = at
  passages
}

// Moves `most` scraps or fewer to their places in `goal`, so that the tape follows the plan.
fn moved_toward(goal: [Scrap], scraps: [Scrap], passages: [Passage], most: Int) -> List<Scrap>? {
  claim if have_same_recordings(goal, scraps) and result is some(found) {
    have_same_recordings(found, scraps)
  }

  suspects = first_in_the_way(scraps, passages) else return scraps
  if most <= 0 { return none }
  for lane in suspects {
    if scraps[lane].place == goal[lane].place { continue }
    var moved: List<Scrap> = scraps
    moved[lane] = goal[lane]
    if moved_toward(goal, moved, passages, most - 1) is some(found) { return found }
  }

  none
}

// Gives some lanes of which at least one has to change, or none if the tape follows the plan.
fn first_in_the_way(scraps: [Scrap], passages: [Passage]) -> List<Int>? {
  for passage in passages {
    place = scraps[passage.piece.lane].place
    is_lined_up = place.is_on_tape and not place.is_backward and place.left == passage.piece.left
    if not is_lined_up or passage.start < place.start or place.end < passage.end {
      return [passage.piece.lane]
    }
  }

  for passage in passages {
    for at in passage.start..passage.end {
      if tape.lane_at(scraps, at) is some(top) and top != passage.piece.lane {
        return [top, passage.piece.lane]
      }
    }
  }

  none
}
