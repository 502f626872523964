// The puzzle that's on the bench, and how the player has arranged it.
import extra/undo { History }
import ./fewest { fewest_splices }
import ./hint { next_hint }
import ./hold { Grip, Hold, pulled }
import ./level { Level }
import ./moves
import ./puzzle { deal }
import ./recut { Stretch, recut, stretch_to_recut }
import ./saving { saved_shelf }
import ./scrap { Scrap }
import ./selection
import ./shelf { SongNumber }
import ./tape
import ./viewport

live saved = saved_shelf(on.outside_change: load_work())

pub var level = @saved.shelf.level
pub var number = @saved.shelf.number_at(@level)
pub live work = @saved.shelf.work_on(@level, @number)

pub live puzzle = deal(@level, @number)
pub live song = @puzzle.song
pub live length = @song.beats.size
pub live names = tape.names(@puzzle.scraps)
pub live fewest = fewest_splices(@song, @puzzle.scraps)
pub live has_star = @work.best is some(best) and best <= @fewest

// A drag changes `settled` only when it's let go, so one that's interrupted leaves nothing behind.
pub var settled = @work.restore(@puzzle.scraps)
pub var held: Hold? = none
pub var history = History<List<Scrap>>.new()

pub live scraps = with_drag(@settled, @held)
pub live frames = List.filled_by(@length, at => tape.frame_at(@scraps, at))
pub live splices = tape.splices(@scraps, @length)

pub live score = tape.score(@song, @settled)
pub live is_finished = @score is not none
pub live clean_tape = tape.as_clean(@song, @settled)

// A hint is explained until the player next moves or plays something.
pub var fresh_hint: Text? = none
pub live has_hint = @score != @fewest

// The stretch that a hint has pointed out, and how many splices the tape had then.
pub data Marked { stretch: Stretch, splices: Int }

pub var marked: Marked? = none

// Only a hint reads this, so no move waits for it, and a stretch's second hint doesn't search
// again.
live loose_stretch = stretch_to_recut(@song, @settled)

fn with_drag(take arranged: List<Scrap>, drag: Hold?) -> List<Scrap> {
  if drag is some(it) {
    arranged[it.lane] = pulled(arranged[it.lane], it.grip, it.moved_by)
  }

  arranged
}

pub fn number_at(chosen: Level) -> SongNumber { @saved.shelf.number_at(chosen) }

// This is one part of opening a song, which browsing.stet does.
pub fn load_song(new_level: Level, new_number: SongNumber) {
  @level = new_level
  @number = new_number
  @marked = none
  @saved.record_open_song(new_level, new_number)
  load_work()
}

// The history is cleared, or Undo would bring back another song or erase another tab's work.
fn load_work() {
  restored = @work.restore(@puzzle.scraps)
  if restored == @settled { return }
  @settled = restored
  @history.clear()
  @held = none
  @fresh_hint = none
  unmark_if_beaten()
}

pub type Change = put(lane: Int, Scrap) | put_all(List<Scrap>) | undo | redo

// Every change that's made to the scraps in this tab goes through here. Even one that moves nothing
// ends a drag.
pub fn apply(change: Change) {
  match change {
    :put(lane, scrap) => @history.change(edit @settled, it => it[lane] = scrap)
    :put_all(scraps) => @history.change(edit @settled, it => it = scraps)
    :undo => @history.undo(edit @settled)
    :redo => @history.redo(edit @settled)
  }

  places = @settled.map(scrap => scrap.place)
  cancel_drag()
  if places != @work.places { dismiss_hint() }
  unmark_if_beaten()
  @saved.record_work(@level, @number, places, @score)
}

pub fn take_hint() {
  if @score is some(splices) { tighten(splices) } else { mend() }
}

fn mend() {
  given = next_hint(@puzzle, @settled) else return
  count_hint()
  moves.put(given.lane, Scrap { ..@settled[given.lane], place: given.place }, :middle)

  // A hint that finishes the tape leaves the talking to the card.
  if not @is_finished {
    @fresh_hint = "Take {@names[given.lane]} {given.remedy.words}."
  }
}

// A stretch's first hint only marks it, and leaves the player to cut it.
fn tighten(splices: Int) {
  stretch = @loose_stretch else return
  count_hint()
  if @marked?.stretch == stretch {
    tighter = recut(@song, @settled, stretch)
    saving = (splices - tape.splices(tighter, @length).size).with_noun("splice", "splices")
    apply(:put_all(tighter))
    verb = if stretch.length() == 1 { "is" } else { "are" }
    @fresh_hint = "{stretch.name()} {verb} recut, saving {saving}."
  } else {
    // Scrolling would move a scrap that's held.
    cancel_drag()
    @marked = Marked { stretch, splices }
    @fresh_hint = "{stretch.name()} can be cut with fewer splices."
  }

  viewport.show_stretch(stretch, @length)
}

fn count_hint() { @saved.count_hint(@level, @number) }

pub fn unmark() { @marked = none }

fn unmark_if_beaten() {
  if @marked is some(mark) and @score is some(splices) and splices < mark.splices { @marked = none }
}

pub fn dismiss_hint() { @fresh_hint = none }

// A second finger is ignored while the first is dragging.
pub fn grab(drag: Hold) {
  if @held is some(other) and other.pointer != drag.pointer { return }
  selection.select(drag.lane)
  @held = drag
}

pub fn drag_to(pointer: Int, position: F64) {
  if @held is some(drag) and drag.pointer == pointer { @held = drag.dragged_to(position, @length) }
}

pub fn let_go(pointer: Int) {
  if @held is some(drag) and drag.pointer == pointer {
    moves.put(drag.lane, @scraps[drag.lane], none)
  }
}

pub fn lose_hold(pointer: Int) {
  if @held?.pointer == pointer { cancel_drag() }
}

pub fn cancel_drag() { @held = none }
