// Has the mat follow the tape as it plays, like turning a page.
import ./playback
import ./session
import ./viewport

// This is a task of its own, so that the sound never waits for the page to be drawn.
task follow_the_tape {
  run while playback.playing is some(:tape(_))
  restart on playback.sounding

  await next_draw()
  if playback.sounding is some(cue) { viewport.jump_to_beat(cue.at, session.length) }
}
