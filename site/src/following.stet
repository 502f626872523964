// Has the mat follow the tape as it plays, like turning a page.
import ./dragging
import ./playback
import ./session
import ./viewport { MatPosition }

// Where following last left the mat, or none if the player has taken over.
var left_at: MatPosition? = none

live is_following = playback.playing is some(:tape(_)) and @left_at is not none

pub fn start() { @left_at = viewport.mat_position() }

// A scroll event doesn't say who scrolled, and comes a frame late, so this goes by where the mat
// is. A key, a tool or a hint that scrolls it counts as the player.
pub fn stop_if_scrolled() {
  if @is_following and @left_at is some(before) {
    now = viewport.mat_position()

    // The browser itself scrolls the mat back to fill a window that has grown.
    @left_at = if now.scroll != before.scroll and now.width == before.width { none } else { now }
  }
}

// This is a task of its own, so that the sound never waits for the page to be drawn.
task follow_the_tape {
  // A jump would pull the lane under the pointer, and so move a scrap that's held.
  run while dragging.held is none
  restart on playback.sounding

  await next_draw()
  loop {
    keep_up()
    await Window.wait_for(["resize"])
  }
}

fn keep_up() {
  stop_if_scrolled()
  if @is_following and playback.sounding is some(cue) {
    viewport.jump_to_beat(cue.at, session.length)
    @left_at = viewport.mat_position()
  }
}
