import test_tabs { BrowserTab, css, open_tab, wait }
import ./helpers { FakeSpeaker, click_times, scrap, span, stored_shelf, tab_to }
import ./speaker { Speaker }

with test_tabs, Speaker = FakeSpeaker {}

test "before any click, Space plays and stops, or presses a button that the keyboard is on" {
  set_time_limit(120s)
  tab = open_tab("/")
  tab.press("space")
  wait(1s)
  expect tab.is_visible("Stop")
  tab.press("space")
  tab.press_in("Slide right", "space")
  expect tab.is_visible("Play tape") and span(tab, "1") == "beats 2 to 13"
}

test "after a click on Next song, Start over or Hint, Space plays the tape and then stops it" {
  set_time_limit(120s)
  tab = open_tab("/")
  (button, song, name, beats, hints) = each(
    ("Next song", 2, "1", "beats 2 to 13", 0),
    ("Start over", 1, "1", "beats 2 to 13", 0),
    ("Hint", 1, "4", "beats 5 to 19", 1),
  )

  tab.click(button)
  tab.press("right")
  tab.press("space")
  expect tab.is_visible("Song {song}") and span(tab, name) == beats
  expect stored_shelf(tab).work_on(:jingle, 1).hints_used == hints
  wait(200ms)
  expect tab.is_visible("Stop")
  expect tab.attribute(css(".playhead"), "style")?.contains("left: 0%") == true
  tab.press("space")
  expect tab.is_visible("Play tape")
}

test "Space leaves a tick box that was clicked, and presses a button that Tab then reaches" {
  set_time_limit(120s)
  tab = open_tab("/")
  tab.click("Take 2 is on the tape")
  tab.press("space")
  expect tab.is_visible("Stop") and tab.is_checked("Take 2 is on the tape")
  tab.press("space")
  tab_to(tab, "Turn around")
  tab.press("space")
  expect stored_shelf(tab).work_on(:jingle, 1).places[1].is_backward
  expect tab.is_visible("Play tape") and Speaker.reset.calls.size == 2
}

test "the tape goes on playing while Space is held" {
  tab = open_tab("/")
  tab.key_down("space")
  tab.key_repeat("space")
  tab.key_up("space")
  expect tab.is_visible("Stop") and Speaker.reset.calls.size == 1
}

// All that a control can change, but for the sound.
fn state_of(tab: BrowserTab) -> (List<Text?>, List<Text>, Int, Int) {
  (
    [tab.stored(:unsent, "shelf"), tab.stored(:local, "shows_notes")],
    tab.texts(css(".chosen b")),
    tab.count(css("dialog")),
    tab.downloads().size,
  )
}

fn expect_space_only_plays_or_stops(tab: BrowserTab) {
  (before, was_silent) = (state_of(tab), tab.count(css(".running")) == 0)
  tab.press("space")
  expect state_of(tab) == before and tab.is_visible("Stop") == was_silent
  expect tab.count(css(".running")) == if was_silent { 1 } else { 0 }
}

// Tab finds the controls, so that this covers any that's added.
test "after a click or a tap on any control, Space only plays or stops" {
  set_time_limit(120s)
  tab = open_tab("/")
  is_by_touch = each(false, true)

  // A finished tape has two more buttons.
  if is_by_touch {
    click_times(tab, "Hint", 6)
    tab.focus("Show the notes")
  }

  for _ in 0..70 {
    tab.press("tab")
    name = tab.name_of(css(":focus"))
    if is_by_touch { tab.tap(css(":focus")) } else { tab.click(css(":focus")) }
    if name == "How to play" { tab.press("escape") }
    if name == "Keep a copy" { wait(100ms) }
    expect_space_only_plays_or_stops(tab)
    if name == "Start over" { return }
  }

  panic("Tab never reached the last control")
}

test "Space presses each control that Tab or Shift+Tab reaches after a click, as a click would" {
  set_time_limit(120s)
  (first, key, control) = each(
    ("Next song", "tab", "How to play"),
    ("Next song", "shift+tab", "Previous song"),
    ("Listen to take 2", "shift+tab", "Take 2 is on the tape"),
    ("Slide right", "shift+tab", "Slide left"),
  )

  clicked = open_tab("/", browser: "clicked")
  for target in [first, control] { clicked.click(target) }
  tabbed = open_tab("/", browser: "tabbed")
  tabbed.click(first)
  for it in [key, "space"] { tabbed.press(it) }
  expect state_of(tabbed) == state_of(clicked) and not tabbed.is_visible("Stop")
}

test "Space still plays when the focus comes back to a button that was clicked" {
  set_time_limit(120s)
  tab = open_tab("/")
  tab.click("How to play")
  tab_to(tab, "Close")
  tab.press("space")
  expect tab.is_focused("How to play") and tab.is_visible("Play tape")
  expect_space_only_plays_or_stops(tab)

  tab.click("Next song")
  tab.press("alt+tab")
  tab.hide()
  tab.show()
  expect_space_only_plays_or_stops(tab)
}

test "a click anywhere takes Space back from a button that Tab had reached" {
  set_time_limit(120s)
  tab = open_tab("/")
  tab_to(tab, "How to play")
  tab.press("space")
  tab.click("Close")
  expect tab.is_focused("How to play")
  expect_space_only_plays_or_stops(tab)

  for place in [css("h1"), css(".tape .track"), css(".chosen"), scrap("2")] {
    tab_to(tab, "Turn around")
    tab.finger_down(place, 20.0, 20.0)
    tab.finger_up()
    expect_space_only_plays_or_stops(tab)
  }
}

test "a button that was clicked is pressed again by Enter, but by no kind of Space" {
  set_time_limit(120s)
  tab = open_tab("/")
  tab.click("Next song")
  for key in ["enter", "shift+space", "ctrl+space"] { tab.press(key) }
  tab.key_down("space")
  tab.key_repeat("space")
  tab.key_up("space")
  expect tab.is_visible("Song 3") and tab.is_visible("Stop")

  // This time the mouse's button is still down.
  tab.hover("Next song")
  tab.pointer_down()
  tab.press("space")
  expect tab.is_visible("Song 3") and tab.is_visible("Play tape")
}
