import test_tabs { BrowserTab, css, open_tab }
import ./helpers { FakeSpeaker, pull, scrap }
import ./speaker { Speaker }

with test_tabs, Speaker = FakeSpeaker {}

test "Tab and Shift+Tab reach every control and just the selected scrap, which stays selected" {
  set_time_limit(120s)
  tab = open_tab("/")
  chosen = each(1..=5)

  // A move to undo and one to redo enable every tool.
  tab.focus(scrap("{chosen}"))
  for key in ["r", "r", "ctrl+z"] { tab.press(key) }

  var controls = List<Text>()
  for number in 1..=5 {
    controls.extend(["Take {number} is on the tape", "Listen to take {number}"])
    if number == chosen { controls.push("Take {number}") }
  }

  controls.extend([
    "Compare", "Turn around", "Slide left", "Slide right", "Trim start left", "Trim start right",
    "Trim end left", "Trim end right", "Hint", "Undo", "Redo", "Start over",
  ])

  tab.focus("How to play")
  expect stops(tab, "tab", "Start over", chosen) == controls
  expect stops(tab, "shift+tab", "How to play", chosen) == controls.reversed()[1..]
}

// Presses the key until it reaches `last`, and names each stop that's in a lane or the tools.
fn stops(tab: BrowserTab, key: Str, last: Str, chosen: Int) -> List<Text> {
  stop = css(".lane:has(.scrap) :focus, .tools :focus")
  var names = List<Text>()
  for _ in 0..50 {
    tab.press(key)
    expect tab.texts(css(".chosen b")) == ["Take {chosen}"]
    if tab.count(stop) == 1 { names.push(tab.name_of(stop)) }
    if tab.is_focused(last) { return names }
  }

  panic("{key} never reached {last}")
}

// A button that's pressed in Safari doesn't take the focus.
type WayToSelect =
  | click
  | drag
  | drag_while_pressing_down
  | tap
  | drag_by_finger
  | scroll_by_finger
  | interrupted_touch
  | keys
  | tick_box
  | listen_in_safari

fn select_take_3(tab: BrowserTab, way: WayToSelect) {
  match way {
    :click => tab.click(scrap("3"))
    :drag | :drag_while_pressing_down => {
      pull(tab, "3", 8.0, 12.0)
      if way == :drag_while_pressing_down { tab.press("down") }
      tab.pointer_up()
    }
    :tap => tab.tap(scrap("3"))
    :drag_by_finger | :scroll_by_finger | :interrupted_touch => {
      tab.finger_down(scrap("3"), 100.0, 20.0)
      (x, y) = if way == :scroll_by_finger { (100.0, -60.0) } else { (200.0, 20.0) }
      tab.finger_move(scrap("3"), x, y)
      if way == :interrupted_touch { tab.cancel_touch() } else { tab.finger_up() }
    }
    :keys => for _ in 0..2 { tab.press("down") }
    :tick_box => tab.click("Take 3 is on the tape")
    :listen_in_safari => tab.fire_event("Listen to take 3", "click")
  }
}

// On coming back, a browser gives the focus again to whatever had it (test/come-back.mjs).
fn leave_and_come_back(tab: BrowserTab) {
  tab.hide()
  tab.show()
  if tab.count(css(".scrap:focus")) == 1 { tab.fire_event(css(":focus"), "focus") }
}

test "however a scrap was selected, leaving the page and coming back keeps it so" {
  set_time_limit(120s)
  tab = open_tab("/")
  tab.tap(scrap("1"))
  select_take_3(tab, WayToSelect.all[each(0..WayToSelect.all.size)])
  expect tab.texts(css(".chosen b")) == ["Take 3"]
  leave_and_come_back(tab)
  expect tab.texts(css(".chosen b")) == ["Take 3"]
}
