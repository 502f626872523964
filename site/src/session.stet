// The puzzle that's on the bench, and how the player has arranged it.
import extra/undo { History }
import ./fewest { fewest_splices }
import ./hint { next_hint }
import ./hold { Grip, Hold, pulled }
import ./level { Level }
import ./puzzle { deal }
import ./recut { Stretch, recut, stretch_to_recut }
import ./saving { saved_shelf }
import ./scrap { Place, Scrap }
import ./selection
import ./shelf { SongNumber }
import ./tape
import ./viewport

live saved = saved_shelf(on.outside_change: load_work())

pub var level = @saved.shelf.level
pub var number = @saved.shelf.number_at(@level)
pub live work = @saved.shelf.work_on(@level, @number)

pub live puzzle = deal(@level, @number)
pub live song = @puzzle.song
pub live length = @song.beats.size
pub live names = tape.names(@puzzle.scraps)
pub live fewest = fewest_splices(@song, @puzzle.scraps)
pub live has_star = @work.best is some(best) and best <= @fewest

// A drag changes `settled` only when it's let go, so one that's interrupted leaves nothing behind.
var settled = @work.restore(@puzzle.scraps)
pub var held: Hold? = none
pub var history = History<List<Scrap>>.new()

pub live scraps = with_drag(@settled, @held)
pub live frames = List.filled_by(@length, at => tape.frame_at(@scraps, at))
pub live splices = tape.splices(@scraps, @length)

pub live score = tape.score(@song, @settled)
pub live is_finished = @score is not none
pub live clean_tape = tape.as_clean(@song, @settled)
pub var times_finished = 0

// A hint is explained until the player next moves or plays something.
pub var fresh_hint: Text? = none
pub live has_hint = @score != @fewest

// The stretch that a hint has pointed out, and how many splices the tape had then.
pub data Marked { stretch: Stretch, splices: Int }

pub var marked: Marked? = none

// Only a hint reads this, so no move waits for it, and a stretch's second hint doesn't search
// again.
live loose_stretch = stretch_to_recut(@song, @settled)

fn with_drag(take arranged: List<Scrap>, drag: Hold?) -> List<Scrap> {
  if drag is some(it) {
    arranged[it.lane] = pulled(arranged[it.lane], it.grip, it.moved_by)
  }

  arranged
}

pub fn number_at(chosen: Level) -> SongNumber { @saved.shelf.number_at(chosen) }

// This is one part of opening a song, which browsing.stet does.
pub fn load_song(new_level: Level, new_number: SongNumber) {
  @level = new_level
  @number = new_number
  @marked = none
  @saved.record_open_song(new_level, new_number)
  load_work()
}

// The history is cleared, or Undo would bring back another song or erase another tab's work.
fn load_work() {
  restored = @work.restore(@puzzle.scraps)
  if restored == @settled { return }
  @settled = restored
  @history.clear()
  @held = none
  @fresh_hint = none
  unmark_if_beaten()
}

pub fn nudge(grip: Grip, beats: Int) {
  put_and_show(selection.lane, pulled(@settled[selection.lane], grip, beats), grip: grip)
}

pub fn turn_around() {
  put_and_show(selection.lane, @settled[selection.lane].after(:reverse))
}

pub fn lay_or_lift(lane: Int) {
  scrap = @settled[lane]
  put_and_show(lane, scrap.after(if scrap.place.is_on_tape { :lift } else { :lay }))
}

pub fn take_hint() {
  if @score is some(splices) { tighten(splices) } else { mend() }
}

fn mend() {
  given = next_hint(@puzzle, @settled) else return
  count_hint()
  put_and_show(given.lane, Scrap { ..@settled[given.lane], place: given.place })
  @fresh_hint = "Take {@names[given.lane]} {given.remedy.words}."
}

// A stretch's first hint only marks it, and leaves the player to cut it.
fn tighten(splices: Int) {
  stretch = @loose_stretch else return
  count_hint()
  if @marked?.stretch == stretch {
    tighter = recut(@song, @settled, stretch)
    saving = (splices - tape.splices(tighter, @length).size).with_noun("splice", "splices")
    @history.change(edit @settled, it => it = tighter)
    after_change()
    verb = if stretch.length() == 1 { "is" } else { "are" }
    @fresh_hint = "{stretch.name()} {verb} recut, saving {saving}."
  } else {
    // Scrolling would move a scrap that's held.
    cancel_drag()
    @marked = Marked { stretch, splices }
    @fresh_hint = "{stretch.name()} can be cut with fewer splices."
  }

  viewport.show_stretch(stretch, @length)
}

fn count_hint() { @saved.count_hint(@level, @number) }

fn unmark_if_beaten() {
  if @marked is some(mark) and @score is some(splices) and splices < mark.splices { @marked = none }
}

pub fn dismiss_hint() { @fresh_hint = none }

fn put(lane: Int, take changed: Scrap) {
  selection.select(lane)
  was_finished = @is_finished
  @history.change(edit @settled, it => it[lane] = changed)
  if @is_finished and not was_finished { @times_finished += 1 }
  after_change()
}

// A move that finishes the tape brings the card into view instead.
fn put_and_show(lane: Int, take changed: Scrap, grip: Grip = :middle) {
  finishes_before = @times_finished
  put(lane, changed)
  if @times_finished == finishes_before { viewport.show(lane, grip) }
}

pub fn start_over() {
  before = @settled
  dealt = @puzzle.scraps
  @history.change(edit @settled, it => it = dealt)
  @marked = none
  after_change()
  show_change_from(before)
}

pub fn undo_move() {
  before = @settled
  @history.undo(edit @settled)
  after_change()
  show_change_from(before)
}

pub fn redo_move() {
  before = @settled
  @history.redo(edit @settled)
  after_change()
  show_change_from(before)
}

// This shows the selected scrap if that has changed, and otherwise the first that has.
fn show_change_from(before: [Scrap]) {
  changed = List.filled_by(before.size, lane => lane).filter(lane => before[lane] != @settled[lane])
  lane = if changed.has(selection.lane) { selection.lane } else { changed.first() else return }
  place = @settled[lane].place
  only_end_moved = place == Place { ..before[lane].place, end: place.end }
  viewport.show(lane, if only_end_moved { :end } else { :middle })
}

fn after_change() {
  @held = none
  places = @settled.map(scrap => scrap.place)
  if places != @work.places { @fresh_hint = none }
  unmark_if_beaten()
  @saved.record_work(@level, @number, places, @score)
}

// A second finger is ignored while the first is dragging.
pub fn grab(drag: Hold) {
  if @held is some(other) and other.pointer != drag.pointer { return }
  selection.select(drag.lane)
  @held = drag
}

pub fn drag_to(pointer: Int, position: F64) {
  if @held is some(drag) and drag.pointer == pointer { @held = drag.dragged_to(position, @length) }
}

pub fn let_go(pointer: Int) {
  if @held is some(drag) and drag.pointer == pointer { put(drag.lane, @scraps[drag.lane]) }
}

pub fn lose_hold(pointer: Int) {
  if @held?.pointer == pointer { cancel_drag() }
}

pub fn cancel_drag() { @held = none }
