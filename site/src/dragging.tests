import test_tabs { BrowserTab, css, open_tab }
import ./helpers { FakeSpeaker, beat_width, point_along, pull, scrap, span, track_of, x_of }
import ./speaker { Speaker }

with test_tabs, Speaker = FakeSpeaker {}

const track = track_of("3")

fn drag_take_3(tab: BrowserTab, from: F64, to: F64) {
  pull(tab, "3", from, to)
  tab.pointer_up()
}

// The beats that each match is drawn from and to.
fn drawn(tab: BrowserTab, target: Str) -> List<Text> {
  (left, width) = (tab.bounding_box(track).x, beat_width(tab))
  tab.bounding_boxes(target).map(box => {
    [box.x, box.x + box.width].map(x => ((x - left) / width).to_fixed(0)).join("..")
  })
}

test "a drag slides a scrap by whole beats onto the tape, as one step to undo" {
  tab = open_tab("/")
  drag_take_3(tab, 8.0, 13.7)
  expect span(tab, "3") == "beats 10 to 25" and drawn(tab, scrap("3")) == ["9..25"]
  expect drawn(tab, css(".tape .take-1")) == ["0..9"]
  expect drawn(tab, css(".tape .take-3.chatter")) == ["9..11", "22..24"]
  expect drawn(tab, css(".splice")) == ["9..9"]
  tab.click("Undo")
  expect span(tab, "3") == "beats 4 to 19" and tab.is_disabled("Undo")
  expect not tab.is_checked("Take 3 is on the tape")
}

test "a scrap is on the tape while it's dragged, and as it was if it's brought back" {
  tab = open_tab("/")
  pull(tab, "3", 11.0, 15.0)
  expect tab.is_checked("Take 3 is on the tape") and span(tab, "3") == "beats 8 to 23"
  expect helpers.figures(tab)[2..4] == ["Splices", "1"]
  point_along(tab, track, 11.0)
  tab.pointer_up()
  expect not tab.is_checked("Take 3 is on the tape") and span(tab, "3") == "beats 4 to 19"
  expect helpers.figures(tab)[2..4] == ["Splices", "0"] and tab.is_disabled("Undo")
}

test "dragging an end trims it, and dragging it back restores it" {
  tab = open_tab("/")
  drag_take_3(tab, 3.1, 6.0)
  drag_take_3(tab, 18.9, 15.2)
  expect span(tab, "3") == "beats 7 to 15"
  expect drawn(tab, css("#track-2 .offcuts")) == ["3..19"]
  drag_take_3(tab, 5.9, 0.0)
  expect span(tab, "3") == "beats 4 to 15"
}

test "a scrap can't be dragged off the tape" {
  tab = open_tab("/")
  drag_take_3(tab, 8.0, 32.5)
  expect span(tab, "3") == "beats 17 to 32"
}

test "a click only selects" {
  tab = open_tab("/")
  drag_take_3(tab, 8.0, 8.2)
  expect tab.texts(css(".chosen b")) == ["Take 3"] and tab.is_disabled("Undo")
}

test "a finger can trim a scrap by its grip" {
  tab = open_tab("/")
  tab.finger_down(track, x_of(tab, 3.1), 25.0)
  tab.finger_move(track, x_of(tab, 6.0), 25.0)
  tab.finger_up()
  expect span(tab, "3") == "beats 7 to 19" and tab.is_enabled("Undo")
}

test "an interrupted touch puts the scrap back" {
  tab = open_tab("/")
  tab.finger_down(track, x_of(tab, 8.0), 25.0)
  tab.finger_move(track, x_of(tab, 12.0), 25.0)
  expect span(tab, "3") == "beats 8 to 23"
  tab.cancel_touch()
  expect span(tab, "3") == "beats 4 to 19" and tab.is_disabled("Undo")
}

test "a second finger doesn't end the first one's drag" {
  tab = open_tab("/")
  tab.finger_down(track, x_of(tab, 8.0), 25.0)
  tab.finger_move(track, x_of(tab, 10.0), 25.0)
  tab.finger_down(scrap("4"), 100.0, 20.0, finger: 2)
  tab.finger_up(finger: 2)
  tab.finger_move(track, x_of(tab, 12.0), 25.0)
  tab.finger_up()
  expect span(tab, "3") == "beats 8 to 23" and span(tab, "4") == "beats 12 to 26"
}

test "a touch that's interrupted doesn't end the mouse's drag" {
  tab = open_tab("/")
  pull(tab, "3", 8.0, 12.0)
  tab.finger_down(scrap("5"), 100.0, 20.0)
  tab.cancel_touch()
  tab.pointer_up()
  expect span(tab, "3") == "beats 8 to 23"
}

test "nothing that a finger does on any scrap changes the mouse's drag" {
  tab = open_tab("/")
  pull(tab, "3", 8.0, 10.0)
  touched = scrap(each("3", "5"))
  tab.finger_down(touched, 100.0, 20.0)

  // It stays still, goes along the lane, or goes up, which the browser takes for a scroll.
  (x, y) = each((100.0, 20.0), (250.0, 20.0), (100.0, -60.0))
  tab.finger_move(touched, x, y)
  if each(false, true) { tab.cancel_touch() } else { tab.finger_up() }
  expect span(tab, "3") == "beats 6 to 21"
  point_along(tab, track, 12.0)
  tab.pointer_up()
  expect span(tab, "3") == "beats 8 to 23" and span(tab, "5") == "beats 18 to 30"
}

test "Escape or Undo in the middle of a drag puts the scrap back" {
  tab = open_tab("/")
  pull(tab, "3", 8.0, 12.0)
  tab.press(each("escape", "ctrl+z"))
  point_along(tab, track, 14.0)
  tab.pointer_up()
  expect span(tab, "3") == "beats 4 to 19" and tab.is_disabled("Undo")
}
