// A scrap that's being dragged. Pointer positions are in beats along the tape, with fractions.
import ./scrap { Scrap }

pub type Grip = middle | start | end

pub data Hold { lane: Int, grip: Grip, pointer: Int, grabbed_at: F64, moved_by: Int = 0 }

// However the pointer moves, the scrap moves by whole beats.
pub fn Hold.dragged_to(self, position: F64, tape_length: Int) -> Hold {
  Hold {
    ..self,
    moved_by: (position - @grabbed_at).round().to_int_clamped(-tape_length, tape_length),
  }
}

// Pulling an end trims the scrap. Pulling the middle slides it, which also puts it on the tape.
pub fn pulled(scrap: Scrap, grip: Grip, beats: Int) -> Scrap {
  if beats == 0 { return scrap }
  match grip {
    :middle => scrap.after(:slide(scrap.place.start + beats)).after(:lay)
    :start => scrap.after(:trim_start(scrap.place.start + beats))
    :end => scrap.after(:trim_end(scrap.place.end + beats))
  }
}
