// The scrap that a pointer is holding. It's moved for good only when it's let go, so a drag that's
// interrupted leaves nothing behind.
import ./hold { Hold, pulled }
import ./moves
import ./scrap { Scrap }
import ./selection
import ./session

pub var held: Hold? = none

// How these scraps would lie if the drag ended now.
pub fn applied_to(take scraps: List<Scrap>) -> List<Scrap> {
  if @held is some(drag) {
    scraps[drag.lane] = pulled(scraps[drag.lane], drag.grip, drag.moved_by)
  }

  scraps
}

// A second finger is ignored while the first is dragging.
pub fn grab(drag: Hold) {
  if @held is some(other) and other.pointer != drag.pointer { return }
  selection.select(drag.lane)
  @held = drag
}

pub fn drag_to(pointer: Int, position: F64) {
  if @held is some(drag) and drag.pointer == pointer {
    @held = drag.dragged_to(position, session.length)
  }
}

pub fn let_go(pointer: Int) {
  if @held is some(drag) and drag.pointer == pointer {
    moves.put(drag.lane, session.scraps[drag.lane], none)
  }
}

pub fn lose_hold(pointer: Int) {
  if @held?.pointer == pointer { cancel() }
}

pub fn cancel() { @held = none }
