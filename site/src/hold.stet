// A scrap that's being dragged. Pointer positions are in beats along the tape, with fractions.
import ./scrap { Place, Scrap, nearest }

pub type Grip = middle | start | end

pub data Hold { lane: Int, grip: Grip, pointer: Int, grabbed_at: F64, moved_by: Int = 0 }

// However the pointer moves, the scrap moves by whole beats.
pub fn Hold.dragged_to(self, position: F64, tape_length: Int) -> Hold {
  Hold {
    ..self,
    moved_by: (position - @grabbed_at).round().to_int_clamped(-tape_length, tape_length),
  }
}

// Pulling an end trims the scrap. Pulling the middle slides it, which also puts it on the tape.
pub fn pulled(scrap: Scrap, grip: Grip, beats: Int) -> Scrap {
  claim result.recording == scrap.recording and result.place.is_backward == scrap.place.is_backward
  claim result.place.is_on_tape == (scrap.place.is_on_tape or (grip == :middle and beats != 0))

  // Only the part that's held moves.
  spec before = scrap.place
  spec after = result.place
  claim match grip {
    :middle => after.left - before.left == after.start - before.start == after.end - before.end
    :start => after == Place { ..before, start: after.start }
    :end => after == Place { ..before, end: after.end }
  }

  // It goes as far as it's pulled, or as far as there's room for.
  spec start = before.start + beats
  spec end = before.end + beats
  spec right = before.left + scrap.recording.chatter.size
  claim match grip {
    :middle => after.start == nearest(start, 0, scrap.tape_length - (before.end - before.start))
    :start => after.start == nearest(start, max(before.left, 0), before.end - 1)
    :end => after.end == nearest(end, before.start + 1, min(right, scrap.tape_length))
  }

  if beats == 0 { return scrap }
  match grip {
    :middle => scrap.after(:slide(scrap.place.start + beats)).after(:lay)
    :start => scrap.after(:trim_start(scrap.place.start + beats))
    :end => scrap.after(:trim_end(scrap.place.end + beats))
  }
}
