// Scrolls the mat sideways, and the page up or down, to keep a scrap, a stretch or a beat in sight.
import browser
import ./hold { Grip }
import ./recut { Stretch }
import ./sight { Extent, jump_for, parts_per_pixel, scroll_for }

// How many pixels a stretch's highlight reaches above and below the tape. It's drawn by these too.
pub const highlight_above = 23.0
pub const highlight_below = 8.0

// `grip` is the part of the scrap that's being moved.
pub action show(lane: Int, grip: Grip) {
  restart if running

  await next_draw()
  scrap = box_of("#scrap-{lane}")
  scroll_to(extent(scrap.left, scrap.right), extent(scrap.top, scrap.bottom), grip == :end)
}

// This measures the tape, since the stretch's highlight has usually gone once it's been recut.
pub action show_stretch(stretch: Stretch, tape_length: Int) {
  restart if running

  await next_draw()
  track = box_of(".tape .track")
  wide = beats_of(track, stretch.start, stretch.end, tape_length)
  scroll_to(wide, extent(track.top - highlight_above, track.bottom + highlight_below), false)
}

pub fn show_card() { Window.scroll_into_view("card") }

pub fn jump_to_beat(at: Int, tape_length: Int) {
  track = box_of(".tape .track")
  home = in_parts(track.left + mat_position().scroll)
  across = jump_for(beats_of(track, at, at + 1, tape_length), beside_names(), home)
  if across != 0 { element(".bench").scroll_by(across, 0) }
}

// How far the mat is scrolled, and how much of its width shows.
pub data MatPosition { scroll: F64, width: F64 }

pub fn mat_position() -> MatPosition {
  MatPosition { scroll: element(".bench").scroll_left, width: box_of(".bench").width }
}

fn beats_of(track: DOMRect, start: Int, end: Int, tape_length: Int) -> Extent {
  beat = track.width / F64(tape_length)
  extent(track.left + beat * F64(start), track.left + beat * F64(end))
}

fn beside_names() -> Extent {
  extent(box_of(".tape .margin").right, box_of(".bench").right)
}

fn scroll_to(wide: Extent, tall: Extent, favors_end: Bool) {
  above_tools = extent(0.0, box_of(".tools").top)
  across = scroll_for(wide, beside_names(), favors_end)
  down = scroll_for(tall, above_tools, false)
  if across != 0 { element(".bench").scroll_by(across, 0) }
  if down != 0 { window.scroll_by(0, down) }
}

// Left to itself, the browser would scroll further than it has to.
pub fn focus(lane: Int) { element("#scrap-{lane}").focus(prevent_scroll: true) }

// Unlike `:focus`, this holds even while the window is in the background.
pub fn is_focus_on_a_scrap() -> Bool { document.active_element?.matches(".scrap") == true }

fn element(selector: Str) -> Element {
  document.query_selector(selector) else panic("the page always has {selector}")
}

fn box_of(selector: Str) -> DOMRect { element(selector).get_bounding_client_rect() }

fn extent(start: F64, end: F64) -> Extent { Extent { start: in_parts(start), end: in_parts(end) } }

fn in_parts(pixels: F64) -> Int {
  (pixels * F64(parts_per_pixel)).round().to_int() else panic("a position is a finite number")
}
