// The keyboard shortcuts.
import widgets/shortcuts { Command }
import ./dragging
import ./moves
import ./playback
import ./selection

pub table Shortcut | keys: Str     | label: Str {
  play             | "space"       | "Play the tape, or stop"
  listen           | "l"           | "Listen to the scrap"
  compare          | "c"           | "Compare it with the tape"
  turn             | "r"           | "Turn it around"
  previous         | "up"          | "Select the scrap above"
  next             | "down"        | "Select the scrap below"
  slide_left       | "left"        | "Slide it left"
  slide_right      | "right"       | "Slide it right"
  start_left       | "a"           | "Move its start left"
  start_right      | "s"           | "Move its start right"
  end_left         | "d"           | "Move its end left"
  end_right        | "f"           | "Move its end right"
  undo             | "mod+z"       | "Undo a move"
  redo             | "mod+shift+z" | "Redo a move"
  lay              | "t"           | "Put it on or off the tape"
  cancel           | "escape"      | "Cancel a drag"
}

pub const commands = Shortcut.all.map(id => Command { id, label: id.label, keys: id.keys })

var listener = shortcuts.Listener()

pub fn press(event: KeyEvent) {
  shortcut = @listener.press(event, commands) else return
  is_toggle = shortcut is :play | :listen | :compare | :turn | :lay
  if not (is_toggle and event.repeat) { run(shortcut) }
}

fn run(shortcut: Shortcut) {
  match shortcut {
    :play => if playback.playing is none { playback.play(:tape(0)) } else { playback.stop() }
    :listen => playback.listen_or_stop()
    :compare => playback.compare_or_stop()
    :turn => moves.turn_around()
    :previous => selection.step(-1)
    :next => selection.step(1)
    :slide_left => moves.nudge(:middle, -1)
    :slide_right => moves.nudge(:middle, 1)
    :start_left => moves.nudge(:start, -1)
    :start_right => moves.nudge(:start, 1)
    :end_left => moves.nudge(:end, -1)
    :end_right => moves.nudge(:end, 1)
    :undo => moves.undo()
    :redo => moves.redo()
    :lay => moves.lay_or_lift(selection.lane)
    :cancel => dragging.cancel()
  }
}
