// The view moves just enough to keep a scrap in sight. Most of these tests use Extended 1.
import test_tabs { BrowserTab, css }
import ./helpers {
  FakeSpeaker, clearance, click_times, is_in_sight, open_window, point_along, scrap, scroll_away,
  span, track_of, view_of,
}
import ./keys { Shortcut }
import ./speaker { Speaker }

with test_tabs, Speaker = FakeSpeaker {}

const names: List<Text> = ["1a", "1b", "2a", "2b", "3a", "3b", "4a", "4b", "5a", "5b"]

fn spans(tab: BrowserTab) -> List<Text> { names.map(name => span(tab, name)) }

test "a scrap stays in sight as it slides from one end of the tape to the other" {
  set_time_limit(120s)
  tab = open_window(390, 800, level: "Extended")
  tab.focus(scrap("1b"))
  expect span(tab, "1b") == "beats 23 to 41"
  for _ in 0..23 {
    tab.click("Slide right")
    expect is_in_sight(tab, scrap("1b"))
  }

  expect span(tab, "1b") == "beats 46 to 64"
  for _ in 0..45 {
    tab.press("left")
    expect is_in_sight(tab, scrap("1b"))
  }

  expect span(tab, "1b") == "beats 1 to 19"
  tab.click("Undo")
  expect span(tab, "1b") == "beats 2 to 20"
}

test "each scrap is in sight as Down selects it, and none of them moves" {
  set_time_limit(120s)
  tab = open_window(390, 800, level: "Extended")
  as_dealt = spans(tab)
  tab.focus(scrap("1a"))
  for name in names[1..] {
    tab.press("down")
    expect tab.is_focused(scrap(name)) and is_in_sight(tab, scrap(name))
  }

  expect span(tab, "3b") == "beats 17 to 27" and span(tab, "4b") == "beats 29 to 44"
  expect spans(tab) == as_dealt and tab.is_disabled("Undo")
}

test "pressing and dragging a scrap leaves the view alone" {
  tab = open_window(390, 800, level: "Extended")
  tab.scroll_by(css("h1"), 0.0, 150.0)
  before = view_of(tab)
  expect span(tab, "2a") == "beats 24 to 34" and not is_in_sight(tab, scrap("2a"))
  point_along(tab, track_of("2a"), 26.5)
  tab.pointer_down()
  point_along(tab, track_of("2a"), 27.5)
  tab.pointer_up()
  expect span(tab, "2a") == "beats 25 to 35" and view_of(tab) == before
}

// A window so short that the page can scroll take 2a away in either direction.
fn with_take_2a_selected() -> BrowserTab {
  tab = open_window(390, 380, level: "Extended")
  tab.focus(scrap("2a"))

  // This leaves a move to undo, one to redo, and room to move each end either way.
  for key in ["s", "d", "right", "right", "ctrl+z"] { tab.press(key) }
  tab
}

// If the view has moved, the scrap has to be right at the edge that it came in by.
fn expect_just_in_sight(tab: BrowserTab, target: Str, before: (F64, F64)) {
  expect is_in_sight(tab, target)
  room = clearance(tab, target)
  (x, y) = view_of(tab)
  expect x == before.0 or (if x < before.0 { room.right } else { room.left }) < 1.0
  expect y == before.1 or (if y < before.1 { room.below } else { room.above }) < 1.0
}

table works_on_a_scrap(shortcut: Shortcut) -> Bool {
  :play or :listen or :compare or :cancel => false
  else                                    => true
}

test "each key that works on a scrap moves the view just enough, and the others leave it alone" {
  set_time_limit(120s)
  tab = with_take_2a_selected()
  direction = each(-1.0, 1.0)
  for shortcut in Shortcut.all {
    scroll_away(tab, direction)
    before = view_of(tab)
    expect not is_in_sight(tab, scrap("2a"))
    tab.press(shortcut.keys.replace("mod", "ctrl"))
    if works_on_a_scrap(shortcut) {
      expect_just_in_sight(tab, css(".selected .scrap"), before)
    } else {
      expect view_of(tab) == before
    }
  }
}

const tools: List<Text> = [
  "Turn around", "Slide left", "Slide right", "Trim start left", "Trim start right",
  "Trim end left", "Trim end right", "Undo", "Redo", "Start over",
]

test "each tool moves the view just enough, and leaves the sound and the history alone" {
  set_time_limit(120s)
  tab = with_take_2a_selected()
  tab.click("Compare")
  for i, tool in tools {
    scroll_away(tab, if i % 2 == 0 { -1.0 } else { 1.0 })
    before = view_of(tab)
    expect not is_in_sight(tab, scrap("2a"))
    tab.press_in(tool, "enter")
    expect_just_in_sight(tab, scrap("2a"), before)
  }

  expect Speaker.reset.calls.size == 1 and tab.attribute("Compare", "aria-pressed") == "true"

  // There were three moves at first, and the tools have made eight.
  click_times(tab, "Undo", 10)
  expect tab.is_enabled("Undo")
  tab.click("Undo")
  expect tab.is_disabled("Undo")
}

test "nothing moves while the scrap is in sight, even just above the tools" {
  set_time_limit(120s)
  tab = with_take_2a_selected()
  tab.scroll_by(css(".tape .margin"), 100.0, 0.0)
  tab.scroll_by(css(".chosen"), 0.0, 2.0 - clearance(tab, scrap("2a")).below.floor())
  before = view_of(tab)
  expect is_in_sight(tab, scrap("2a")) and clearance(tab, scrap("2a")).below < 4.0
  for key in ["up", "down", "r", "left", "s", "f", "t"] {
    tab.press(key)
    expect view_of(tab) == before
  }

  for tool in tools {
    tab.press_in(tool, "enter")
    expect view_of(tab) == before
  }
}

test "Undo, Redo and Start over show the scrap that they move, though another is selected" {
  set_time_limit(120s)
  tab = with_take_2a_selected()
  for _ in 0..7 { tab.press("down") }
  before = view_of(tab)
  expect not is_in_sight(tab, scrap("2a"))
  tab.press_in(each("Undo", "Redo", "Start over"), "enter")
  expect_just_in_sight(tab, scrap("2a"), before)
  expect tab.texts(css(".chosen b")) == ["Take 5b"]
}

test "when Start over moves several scraps, it shows the selected one" {
  set_time_limit(120s)
  tab = with_take_2a_selected()
  for _ in 0..7 { tab.press("down") }
  tab.press("r")
  scroll_away(tab, -1.0)
  tab.click("Start over")
  expect is_in_sight(tab, scrap("5b"))
}

test "a tick box or a Listen button shows the scrap that it selects" {
  tab = open_window(390, 800, level: "Extended")
  tab.press("tab")
  tab.focus(each("Take 3a is on the tape", "Listen to take 3a"))
  before = view_of(tab)
  expect not is_in_sight(tab, scrap("3a"))
  tab.press("space")
  expect_just_in_sight(tab, scrap("3a"), before)
}

test "a scrap that's too wide shows the end that's being trimmed, or else its start" {
  set_time_limit(120s)
  tab = open_window(240, 800, level: "Extended")
  tab.focus(scrap("1a"))
  for (key, shows_end) in [
    ("down", false), ("d", true), ("ctrl+z", true), ("s", false), ("ctrl+z", false), ("f", true),
    ("right", false), ("d", true), ("r", false), ("f", true), ("a", false),
  ] {
    tab.press(key)
    room = clearance(tab, scrap("1b"))
    expect room.left + room.right < 0.0 and room.below >= 0.0
    expect 0.0 <= (if shows_end { room.right } else { room.left }) < 1.0
  }
}

test "a key that selects another scrap during a drag moves neither the view nor the held scrap" {
  tab = open_window(390, 800, level: "Extended")
  tab.scroll_by(css("h1"), 0.0, 150.0)
  before = view_of(tab)
  point_along(tab, track_of("2a"), 26.5)
  tab.pointer_down()
  for _ in 0..2 { tab.press("down") }
  expect view_of(tab) == before
  point_along(tab, track_of("2a"), 27.5)
  tab.pointer_up()
  expect span(tab, "2a") == "beats 25 to 35" and view_of(tab) == before
}

test "Tab scrolls each control in a lane clear of the tools, and doesn't scroll for a tool" {
  set_time_limit(120s)
  tab = open_window(390, 800, level: "Extended")
  tab.focus("Play tape")
  for _ in 0..21 {
    tab.press("tab")
    expect clearance(tab, css(".bench :focus")).below >= 0.0
  }

  scroll_away(tab, -1.0)
  before = view_of(tab)
  for _ in 0..8 { tab.press("tab") }
  expect tab.is_focused("Trim end right") and view_of(tab) == before
}
