// Scrolls the mat sideways, and the page up or down, to keep a scrap in sight.
import browser
import ./hold { Grip }
import ./sight { Extent, parts_per_pixel, scroll_for }

// `grip` is the part of the scrap that's being moved.
pub action show(lane: Int, grip: Grip) {
  restart if running

  await next_draw()
  scrap = box_of("#scrap-{lane}")
  beside_names = extent(box_of(".tape .margin").right, box_of(".bench").right)
  above_tools = extent(0.0, box_of(".tools").top)
  across = scroll_for(extent(scrap.left, scrap.right), beside_names, grip == :end)
  down = scroll_for(extent(scrap.top, scrap.bottom), above_tools, false)
  if across != 0 { element(".bench").scroll_by(across, 0) }
  if down != 0 { window.scroll_by(0, down) }
}

// Left to itself, the browser would scroll further than it has to.
pub fn focus(lane: Int) { element("#scrap-{lane}").focus(prevent_scroll: true) }

fn element(selector: Str) -> Element {
  document.query_selector(selector) else panic("the page always has {selector}")
}

fn box_of(selector: Str) -> DOMRect { element(selector).get_bounding_client_rect() }

fn extent(start: F64, end: F64) -> Extent { Extent { start: in_parts(start), end: in_parts(end) } }

fn in_parts(pixels: F64) -> Int {
  (pixels * F64(parts_per_pixel)).round().to_int() else panic("a position is a finite number")
}
