import test_tabs { BrowserTab, css, open_tab }
import ./helpers { FakeSpeaker, beat_width, point_along, scrap, span, track_of, x_of }
import ./speaker { Speaker }

with test_tabs, Speaker = FakeSpeaker {}

const track = track_of("3")

// Presses in take 3's lane and moves along it, without letting go.
fn pull(tab: BrowserTab, from: F64, to: F64) {
  point_along(tab, track, from)
  tab.pointer_down()
  point_along(tab, track, (from + to) / 2.0)
  point_along(tab, track, to, down: 90.0)
}

fn drag(tab: BrowserTab, from: F64, to: F64) {
  pull(tab, from, to)
  tab.pointer_up()
}

// The beats that each match is drawn from and to.
fn drawn(tab: BrowserTab, target: Str) -> List<Text> {
  (left, width) = (tab.bounding_box(track).x, beat_width(tab))
  tab.bounding_boxes(target).map(box => {
    [box.x, box.x + box.width].map(x => ((x - left) / width).to_fixed(0)).join("..")
  })
}

test "a drag slides a scrap by whole beats onto the tape, as one step to undo" {
  tab = open_tab("/")
  drag(tab, 8.0, 13.7)
  expect span(tab, "3") == "beats 10 to 25" and drawn(tab, scrap("3")) == ["9..25"]
  expect drawn(tab, css(".tape .take-1")) == ["0..9"]
  expect drawn(tab, css(".tape .take-3.chatter")) == ["9..11", "22..24"]
  expect drawn(tab, css(".splice")) == ["9..9"]
  tab.click("Undo")
  expect span(tab, "3") == "beats 4 to 19" and tab.is_disabled("Undo")
  expect not tab.is_checked("Take 3 is on the tape")
}

test "a scrap is on the tape while it's dragged, and as it was if it's brought back" {
  tab = open_tab("/")
  pull(tab, 11.0, 15.0)
  expect tab.is_checked("Take 3 is on the tape") and span(tab, "3") == "beats 8 to 23"
  expect helpers.figures(tab)[2..4] == ["Splices", "1"]
  point_along(tab, track, 11.0)
  tab.pointer_up()
  expect not tab.is_checked("Take 3 is on the tape") and span(tab, "3") == "beats 4 to 19"
  expect helpers.figures(tab)[2..4] == ["Splices", "0"] and tab.is_disabled("Undo")
}

test "dragging an end trims it, and dragging it back restores it" {
  tab = open_tab("/")
  drag(tab, 3.1, 6.0)
  drag(tab, 18.9, 15.2)
  expect span(tab, "3") == "beats 7 to 15"
  expect drawn(tab, css("#track-2 .offcuts")) == ["3..19"]
  drag(tab, 5.9, 0.0)
  expect span(tab, "3") == "beats 4 to 15"
}

test "a scrap can't be dragged off the tape" {
  tab = open_tab("/")
  drag(tab, 8.0, 32.5)
  expect span(tab, "3") == "beats 17 to 32"
}

test "a click only selects" {
  tab = open_tab("/")
  drag(tab, 8.0, 8.2)
  expect tab.texts(css(".chosen b")) == ["Take 3"] and tab.is_disabled("Undo")
}

test "a finger can trim a scrap by its grip" {
  tab = open_tab("/")
  tab.finger_down(track, x_of(tab, 3.1), 25.0)
  tab.finger_move(track, x_of(tab, 6.0), 25.0)
  tab.finger_up()
  expect span(tab, "3") == "beats 7 to 19" and tab.is_enabled("Undo")
}

test "an interrupted touch puts the scrap back" {
  tab = open_tab("/")
  tab.finger_down(track, x_of(tab, 8.0), 25.0)
  tab.finger_move(track, x_of(tab, 12.0), 25.0)
  expect span(tab, "3") == "beats 8 to 23"
  tab.cancel_touch()
  expect span(tab, "3") == "beats 4 to 19" and tab.is_disabled("Undo")
}

test "a second finger doesn't end the first one's drag" {
  tab = open_tab("/")
  tab.finger_down(track, x_of(tab, 8.0), 25.0)
  tab.finger_move(track, x_of(tab, 10.0), 25.0)
  tab.finger_down(scrap("4"), 100.0, 20.0, finger: 2)
  tab.finger_up(finger: 2)
  tab.finger_move(track, x_of(tab, 12.0), 25.0)
  tab.finger_up()
  expect span(tab, "3") == "beats 8 to 23" and span(tab, "4") == "beats 12 to 26"
}

test "a touch that's interrupted doesn't end the mouse's drag" {
  tab = open_tab("/")
  pull(tab, 8.0, 12.0)
  tab.finger_down(scrap("5"), 100.0, 20.0)
  tab.cancel_touch()
  tab.pointer_up()
  expect span(tab, "3") == "beats 8 to 23"
}

test "nothing that a finger does on any scrap changes the mouse's drag" {
  tab = open_tab("/")
  pull(tab, 8.0, 10.0)
  touched = scrap(each("3", "5"))
  tab.finger_down(touched, 100.0, 20.0)

  // It stays still, goes along the lane, or goes up, which the browser takes for a scroll.
  (x, y) = each((100.0, 20.0), (250.0, 20.0), (100.0, -60.0))
  tab.finger_move(touched, x, y)
  if each(false, true) { tab.cancel_touch() } else { tab.finger_up() }
  expect span(tab, "3") == "beats 6 to 21"
  point_along(tab, track, 12.0)
  tab.pointer_up()
  expect span(tab, "3") == "beats 8 to 23" and span(tab, "5") == "beats 18 to 30"
}

test "Escape or Undo in the middle of a drag puts the scrap back" {
  tab = open_tab("/")
  pull(tab, 8.0, 12.0)
  tab.press(each("escape", "ctrl+z"))
  point_along(tab, track, 14.0)
  tab.pointer_up()
  expect span(tab, "3") == "beats 4 to 19" and tab.is_disabled("Undo")
}

test "Tab and Shift+Tab reach every control and just the selected scrap, which stays selected" {
  set_time_limit(120s)
  tab = open_tab("/")
  chosen = each(1..=5)

  // A move to undo and one to redo enable every tool.
  tab.focus(scrap("{chosen}"))
  for key in ["r", "r", "ctrl+z"] { tab.press(key) }

  var controls = List<Text>()
  for number in 1..=5 {
    controls.extend(["Take {number} is on the tape", "Listen to take {number}"])
    if number == chosen { controls.push("Take {number}") }
  }

  controls.extend([
    "Compare", "Turn around", "Slide left", "Slide right", "Trim start left", "Trim start right",
    "Trim end left", "Trim end right", "Hint", "Undo", "Redo", "Start over",
  ])

  tab.focus("How to play")
  expect stops(tab, "tab", "Start over", chosen) == controls
  expect stops(tab, "shift+tab", "How to play", chosen) == controls.reversed()[1..]
}

// Presses the key until it reaches `last`, and names each stop that's in a lane or the tools.
fn stops(tab: BrowserTab, key: Str, last: Str, chosen: Int) -> List<Text> {
  stop = css(".lane:has(.scrap) :focus, .tools :focus")
  var names = List<Text>()
  for _ in 0..50 {
    tab.press(key)
    expect tab.texts(css(".chosen b")) == ["Take {chosen}"]
    if tab.count(stop) == 1 { names.push(tab.name_of(stop)) }
    if tab.is_focused(last) { return names }
  }

  panic("{key} never reached {last}")
}

// A button that's pressed in Safari doesn't take the focus.
type WayToSelect =
  | click
  | drag
  | drag_while_pressing_down
  | tap
  | drag_by_finger
  | scroll_by_finger
  | interrupted_touch
  | keys
  | tick_box
  | listen_in_safari

fn select_take_3(tab: BrowserTab, way: WayToSelect) {
  match way {
    :click => tab.click(scrap("3"))
    :drag => drag(tab, 8.0, 12.0)
    :drag_while_pressing_down => {
      pull(tab, 8.0, 12.0)
      tab.press("down")
      tab.pointer_up()
    }
    :tap => tab.tap(scrap("3"))
    :drag_by_finger | :scroll_by_finger | :interrupted_touch => {
      tab.finger_down(scrap("3"), 100.0, 20.0)
      (x, y) = if way == :scroll_by_finger { (100.0, -60.0) } else { (200.0, 20.0) }
      tab.finger_move(scrap("3"), x, y)
      if way == :interrupted_touch { tab.cancel_touch() } else { tab.finger_up() }
    }
    :keys => for _ in 0..2 { tab.press("down") }
    :tick_box => tab.click("Take 3 is on the tape")
    :listen_in_safari => tab.fire_event("Listen to take 3", "click")
  }
}

// On coming back, a browser gives the focus again to whatever had it (test/come-back.mjs).
fn leave_and_come_back(tab: BrowserTab) {
  tab.hide()
  tab.show()
  if tab.count(css(".scrap:focus")) == 1 { tab.fire_event(css(":focus"), "focus") }
}

test "however a scrap was selected, leaving the page and coming back keeps it so" {
  set_time_limit(120s)
  tab = open_tab("/")
  tab.tap(scrap("1"))
  select_take_3(tab, WayToSelect.all[each(0..WayToSelect.all.size)])
  expect tab.texts(css(".chosen b")) == ["Take 3"]
  leave_and_come_back(tab)
  expect tab.texts(css(".chosen b")) == ["Take 3"]
}
