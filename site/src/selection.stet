// The scrap that the tools and the keys work on, and the focus that goes with it.
import ./dragging
import ./session
import ./viewport

pub var lane = 0

pub fn select(chosen: Int) { @lane = chosen.clamp(0, session.scraps.size - 1) }

pub fn select_and_show(chosen: Int) {
  select(chosen)

  // Scrolling during a drag would pull the lane under the pointer, and so move the held scrap.
  if dragging.held is none { viewport.show(@lane, :middle) }
}

// Up and Down bring the focus to the selected scrap, wherever it was.
pub fn step(lanes: Int) {
  select_and_show(@lane + lanes)
  viewport.focus(@lane)
}

// Any other way of selecting moves the focus only from another scrap. The focus selects a scrap,
// and the browser gives it again when the player comes back to the page. So it mustn't be left
// behind, as a finger's drag would leave it.
task keep_the_focus_with_the_selection {
  restart on @lane

  if viewport.is_focus_on_a_scrap() { viewport.focus(@lane) }
}
