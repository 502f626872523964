// Goes from one song to another.
import ./hinting
import ./level { Level }
import ./playback
import ./selection
import ./session
import ./shelf { SongNumber }

// Each level opens at the song that it was left at.
pub fn open_level(level: Level) {
  if level != session.level { open(level, session.number_at(level)) }
}

// The song after the last is the first.
pub fn skip_songs(count: Int) {
  open(session.level, SongNumber.of(session.number + count) else 1)
}

fn open(level: Level, number: SongNumber) {
  playback.eject()
  selection.select(0)
  hinting.clear_highlight()
  session.load_song(level, number)
}
