// Has the mat follow the tape as it plays, like turning a page.
import ./playback
import ./session
import ./viewport

// How far the mat was scrolled when following last left it, or none if the player has taken over.
var left_at: F64? = none

live is_following = playback.playing is some(:tape(_)) and @left_at is not none

pub fn start() { @left_at = viewport.mat_scroll() }

// A scroll event doesn't say who scrolled, and comes a frame late, so this goes by where the mat
// is. A key, a tool or a hint that scrolls it counts as the player.
pub fn stop_if_scrolled() {
  if @is_following and @left_at != viewport.mat_scroll() { @left_at = none }
}

// This is a task of its own, so that the sound never waits for the page to be drawn.
task follow_the_tape {
  // A jump would pull the lane under the pointer, and so move a scrap that's held.
  run while @is_following and session.held is none
  restart on playback.sounding

  await next_draw()
  keep_up()
}

fn keep_up() {
  stop_if_scrolled()
  if @is_following and playback.sounding is some(cue) {
    viewport.jump_to_beat(cue.at, session.length)
    @left_at = viewport.mat_scroll()
  }
}
