// Hints, which mend the tape from its beginning, a little at a time.
import ./puzzle { Puzzle }
import ./scrap { Place, Scrap }
import ./tape

pub table Remedy   | words: Str {
  line_up          | "belongs here"
  turn_and_line_up | "was backward, and belongs here"
  trim             | "goes on the tape, cut like this"
  lift             | "isn't needed"
}

pub data Hint { lane: Int, place: Place, remedy: Remedy }

pub fn next_hint(puzzle: Puzzle, scraps: [Scrap]) -> Hint? {
  // There's always a hint, until the tape is finished.
  claim (result is none) == tape.is_finished(puzzle.song, scraps)

  lane = lane_to_mend(puzzle.answer, scraps, try first_fault(puzzle, scraps))
  toward_answer(puzzle, lane, scraps[lane])
}

// It's the scrap that the answer plays here, unless that's in place and another is hiding it.
fn lane_to_mend(answer: [Scrap], scraps: [Scrap], at: Int) -> Int {
  wanted = tape.lane_at(answer, at) else panic("the answer has no gaps")
  top = tape.lane_at(scraps, at) else return wanted
  is_hidden =
    scraps[wanted].place.is_on_tape and scraps[wanted].frame_at(at) == answer[wanted].frame_at(at)
  if is_hidden and scraps[top] != answer[top] { top } else { wanted }
}

fn first_fault(puzzle: Puzzle, scraps: [Scrap]) -> Int? {
  for at in 0..puzzle.song.beats.size {
    if tape.verdict(puzzle.song, tape.frame_at(scraps, at), at) != :right { return at }
  }

  none
}

// A scrap's first hint only lines it up, and leaves the player to cut it.
fn toward_answer(puzzle: Puzzle, lane: Int, scrap: Scrap) -> Hint {
  goal = puzzle.answer[lane].place
  if not goal.is_on_tape {
    return Hint { lane, place: scrap.after(:lift).place, remedy: :lift }
  }

  whole = Place { ..goal, start: goal.left, end: goal.left + scrap.size() }
  if scrap.place.is_backward {
    return Hint { lane, place: whole, remedy: :turn_and_line_up }
  }

  if scrap.place.left != goal.left { return Hint { lane, place: whole, remedy: :line_up } }
  Hint { lane, place: goal, remedy: :trim }
}
