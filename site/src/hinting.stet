// Gives both kinds of hint, which mend an unfinished tape or tighten a finished one.
import ./dragging
import ./hint { next_hint }
import ./moves
import ./recut { Stretch, recut, stretch_to_recut }
import ./scrap { Scrap }
import ./session
import ./tape
import ./viewport

pub live has_hint = session.score != session.fewest

// A hint is explained until the player next moves or plays something.
pub var sentence: Text? = none

// The stretch that a hint has pointed out, and how many splices the tape had then. The page's own
// words call it "marked for a recut", but in the code a mark is always a heard beat's verdict.
pub data Highlight { stretch: Stretch, splices: Int }

pub var highlight: Highlight? = none

// Only a hint reads this, so no move waits for it, and a stretch's second hint doesn't search
// again.
live loose_stretch = stretch_to_recut(session.song, session.settled)

pub fn take_hint() {
  if session.score is some(splices) { tighten(splices) } else { mend() }
}

fn mend() {
  given = next_hint(session.puzzle, session.settled) else return
  session.count_hint()
  moves.put(given.lane, Scrap { ..session.settled[given.lane], place: given.place }, :middle)

  // A hint that finishes the tape leaves the talking to the card.
  if not session.is_finished {
    @sentence = "Take {session.names[given.lane]} {given.remedy.words}."
  }
}

// A stretch's first hint only highlights it, and leaves the player to cut it.
fn tighten(splices: Int) {
  stretch = @loose_stretch else return
  session.count_hint()
  if @highlight?.stretch == stretch {
    tighter = recut(session.song, session.settled, stretch)
    saving = (splices - tape.splices(tighter, session.length).size).with_noun("splice", "splices")
    session.apply(:put_all(tighter))
    verb = if stretch.length() == 1 { "is" } else { "are" }
    @sentence = "{stretch.name()} {verb} recut, saving {saving}."
  } else {
    // Scrolling would move a scrap that's held.
    dragging.cancel()
    @highlight = Highlight { stretch, splices }
    @sentence = "{stretch.name()} can be cut with fewer splices."
  }

  viewport.show_stretch(stretch, session.length)
}

pub fn dismiss() { @sentence = none }

pub fn clear_highlight() { @highlight = none }

pub fn clear_highlight_if_beaten() {
  if @highlight is some(it) and session.score is some(splices) and splices < it.splices {
    clear_highlight()
  }
}
