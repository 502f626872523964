// The song that's on the bench, and how its scraps lie, now and at each step of Undo.
import extra/undo { History }
import ./dragging
import ./fewest { fewest_splices }
import ./hinting
import ./level { Level }
import ./puzzle { deal }
import ./saving { saved_shelf }
import ./scrap { Scrap }
import ./shelf { SongNumber }
import ./tape

live saved = saved_shelf(on.outside_change: load_work())

pub var level = @saved.last_level()
pub var number = number_at(@level)
pub live work = @saved.work_on(@level, @number)

pub live puzzle = deal(@level, @number)
pub live song = @puzzle.song
pub live length = @song.beats.size
pub live names = tape.names(@puzzle.scraps)
pub live fewest = fewest_splices(@song, @puzzle.scraps)
pub live has_star = @work.best is some(best) and best <= @fewest

// The scraps without any drag that's under way. These are what's scored and saved.
pub var settled = @work.restore(@puzzle.scraps)
pub var history = History<List<Scrap>>.new()

pub live score = tape.score(@song, @settled)
pub live is_finished = @score is not none
pub live clean_tape = tape.as_clean(@song, @settled)

// The scraps as they're drawn and heard, even in the middle of a drag.
pub live scraps = dragging.applied_to(@settled)
pub live frames = List.filled_by(@length, at => tape.frame_at(@scraps, at))
pub live splices = tape.splices(@scraps, @length)

pub type Change = put(lane: Int, Scrap) | put_all(List<Scrap>) | undo | redo

// Every change that's made to the scraps in this tab goes through here. Even one that moves nothing
// ends a drag.
pub fn apply(change: Change) {
  match change {
    :put(lane, scrap) => @history.change(edit @settled, it => it[lane] = scrap)
    :put_all(scraps) => @history.change(edit @settled, it => it = scraps)
    :undo => @history.undo(edit @settled)
    :redo => @history.redo(edit @settled)
  }

  places = @settled.map(scrap => scrap.place)
  dragging.cancel()
  if places != @work.places { hinting.dismiss() }
  hinting.clear_highlight_if_beaten()
  @saved.record_work(@level, @number, places, @score)
}

pub fn count_hint() { @saved.count_hint(@level, @number) }

pub fn number_at(chosen: Level) -> SongNumber { @saved.number_at(chosen) }

// This is one part of opening a song, which browsing.stet does.
pub fn load_song(new_level: Level, new_number: SongNumber) {
  @level = new_level
  @number = new_number
  @saved.record_open_song(new_level, new_number)
  load_work()
}

// The history is cleared, or Undo would bring back another song or erase another tab's work.
fn load_work() {
  restored = @work.restore(@puzzle.scraps)
  if restored == @settled { return }
  @settled = restored
  @history.clear()
  dragging.cancel()
  hinting.dismiss()
  hinting.clear_highlight_if_beaten()
}
