// These tests use Extended 1, whose takes 1a, 1b, 2a and so on to 5b are scraps 1 to 10.
import test_tabs { BrowserTab, css }
import ./helpers { is_in_sight, open_at_size, scrap, span, view_of }

with test_tabs

fn spans(tab: BrowserTab) -> List<Text> { List.filled_by(10, lane => span(tab, lane + 1)) }

test "a scrap stays in sight as it slides from one end of the tape to the other" {
  set_time_limit(120s)
  tab = open_at_size("Extended", 390, 800)
  tab.focus(scrap(2))
  expect span(tab, 2) == "beats 23 to 41"
  for _ in 0..23 {
    tab.click("Slide right")
    expect is_in_sight(tab, scrap(2))
  }

  expect span(tab, 2) == "beats 46 to 64"
  for _ in 0..45 {
    tab.press("left")
    expect is_in_sight(tab, scrap(2))
  }

  expect span(tab, 2) == "beats 1 to 19"
  tab.click("Undo")
  expect span(tab, 2) == "beats 2 to 20"
}

test "each scrap is in sight as Down selects it, and none of them moves" {
  set_time_limit(120s)
  tab = open_at_size("Extended", 390, 800)
  as_dealt = spans(tab)
  tab.focus(scrap(1))
  for number in 2..=10 {
    tab.press("down")
    expect tab.is_focused(scrap(number)) and is_in_sight(tab, scrap(number))
  }

  expect span(tab, 6) == "beats 17 to 27" and span(tab, 8) == "beats 29 to 44"
  expect spans(tab) == as_dealt and tab.is_disabled("Undo")
}

// Pointing at the lane itself would first scroll it into view, so this points at the whole page.
fn point_at_take_2a(tab: BrowserTab, beat: F64) {
  whole = tab.bounding_box(css("main"))
  track = tab.bounding_box(css("#track-2"))
  x = track.x + track.width * (beat - 0.5) / 64.0
  tab.point_at(css("main"), x - whole.x, track.y + 20.0 - whole.y)
}

test "pressing and dragging a scrap leaves the view alone" {
  tab = open_at_size("Extended", 390, 800)
  tab.scroll_by(css("h1"), 0.0, 150.0)
  before = view_of(tab)
  expect span(tab, 3) == "beats 24 to 34" and not is_in_sight(tab, scrap(3))
  point_at_take_2a(tab, 27.0)
  tab.pointer_down()
  point_at_take_2a(tab, 28.0)
  tab.pointer_up()
  expect span(tab, 3) == "beats 25 to 35" and view_of(tab) == before
}
