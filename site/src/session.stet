// The puzzle that's on the bench, and how the player has arranged it.
import ./puzzle { deal }
import ./tape

pub live puzzle = deal(:jingle, 1)
pub var scraps = @puzzle.scraps

pub live song = @puzzle.song
pub live length = @song.beats.size
pub live frames = List.filled_by(@length, at => tape.frame_at(@scraps, at))
pub live splices = tape.splices(@scraps, @length)

pub live names = tape.names(@puzzle.scraps)
