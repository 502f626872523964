// The player's moves, and what's shown or played after each.
import ./hinting
import ./hold { Grip, pulled }
import ./playback
import ./scrap { Place, Scrap }
import ./selection
import ./session { Change }
import ./viewport

pub fn nudge(grip: Grip, beats: Int) {
  put(selection.lane, pulled(session.settled[selection.lane], grip, beats), grip)
}

pub fn turn_around() {
  put(selection.lane, session.settled[selection.lane].after(:reverse), :middle)
}

pub fn lay_or_lift(lane: Int) {
  scrap = session.settled[lane]
  put(lane, scrap.after(if scrap.place.is_on_tape { :lift } else { :lay }), :middle)
}

// Changes one scrap, selects it, and brings a part of it into sight if that's asked for. A move
// that finishes the tape plays it and shows the card instead.
pub fn put(lane: Int, take changed: Scrap, part_to_show: Grip?) {
  was_finished = session.is_finished
  selection.select(lane)
  session.apply(:put(lane, changed))
  if session.is_finished and not was_finished {
    playback.play(:tape(0))
    viewport.show_card()
  } else if part_to_show is some(grip) {
    viewport.show(lane, grip)
  }
}

pub fn start_over() {
  hinting.clear_highlight()
  apply_and_show(:put_all(session.puzzle.scraps))
}

pub fn undo() { apply_and_show(:undo) }

pub fn redo() { apply_and_show(:redo) }

// This shows the selected scrap if that has changed, and otherwise the first that has.
fn apply_and_show(change: Change) {
  before = session.settled
  session.apply(change)
  after = session.settled
  changed = List.filled_by(before.size, lane => lane).filter(lane => before[lane] != after[lane])
  lane = if changed.has(selection.lane) { selection.lane } else { changed.first() else return }
  place = after[lane].place
  only_end_moved = place == Place { ..before[lane].place, end: place.end }
  viewport.show(lane, if only_end_moved { :end } else { :middle })
}
