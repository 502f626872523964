// Gives both kinds of hint, which mend an unfinished tape or tighten a finished one.
import ./dragging
import ./hint { next_hint }
import ./moves
import ./recut { Stretch, recut, stretch_to_recut }
import ./scrap { Scrap }
import ./session
import ./tape
import ./viewport

pub live has_hint = session.score != session.fewest

// A hint is explained until the player next moves or plays something.
pub var sentence: Text? = none

// The stretch that a hint has pointed out, and how many splices the tape had then.
pub data Marked { stretch: Stretch, splices: Int }

pub var marked: Marked? = none

// Only a hint reads this, so no move waits for it, and a stretch's second hint doesn't search
// again.
live loose_stretch = stretch_to_recut(session.song, session.settled)

pub fn take_hint() {
  if session.score is some(splices) { tighten(splices) } else { mend() }
}

fn mend() {
  given = next_hint(session.puzzle, session.settled) else return
  session.count_hint()
  moves.put(given.lane, Scrap { ..session.settled[given.lane], place: given.place }, :middle)

  // A hint that finishes the tape leaves the talking to the card.
  if not session.is_finished {
    @sentence = "Take {session.names[given.lane]} {given.remedy.words}."
  }
}

// A stretch's first hint only marks it, and leaves the player to cut it.
fn tighten(splices: Int) {
  stretch = @loose_stretch else return
  session.count_hint()
  if @marked?.stretch == stretch {
    tighter = recut(session.song, session.settled, stretch)
    saving = (splices - tape.splices(tighter, session.length).size).with_noun("splice", "splices")
    session.apply(:put_all(tighter))
    verb = if stretch.length() == 1 { "is" } else { "are" }
    @sentence = "{stretch.name()} {verb} recut, saving {saving}."
  } else {
    // Scrolling would move a scrap that's held.
    dragging.cancel()
    @marked = Marked { stretch, splices }
    @sentence = "{stretch.name()} can be cut with fewer splices."
  }

  viewport.show_stretch(stretch, session.length)
}

pub fn dismiss() { @sentence = none }

pub fn unmark() { @marked = none }

pub fn unmark_if_beaten() {
  if @marked is some(mark) and session.score is some(splices) and splices < mark.splices {
    unmark()
  }
}
