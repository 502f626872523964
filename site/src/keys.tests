import test_tabs { BrowserTab, css, open_tab }
import ./helpers { FakeSpeaker, scrap, sound, span }
import ./speaker { Speaker }

with test_tabs, Speaker = FakeSpeaker {}

test "a song can be finished from the keyboard" {
  set_time_limit(120s)
  tab = open_tab("/")
  presses = [
    ("down", 9), ("r", 1), ("right", 2), ("s", 3), ("up", 1), ("r", 1), ("left", 8), ("s", 3),
    ("up", 1), ("right", 9), ("s", 2),
  ]
  for (key, times) in presses {
    for _ in 0..times { tab.press(key) }
  }

  expect tab.is_visible("One clean song!") and tab.is_focused(scrap("3"))
}

test "the other keys do what the help says" {
  tab = open_tab("/")
  for (key, beats) in [
    ("s", "2 to 12"), ("d", "2 to 11"), ("a", "1 to 11"), ("f", "1 to 12"), ("ctrl+z", "1 to 11"),
    ("ctrl+shift+z", "1 to 12"),
  ] {
    tab.press(key)
    expect span(tab, "1") == "beats {beats}"
  }

  for key in ["down", "l", "c"] { tab.press(key) }
  expect Speaker.play.calls.map(call => call.args.left)
    == [sound(12), sound(10, chatter_of_take: 1)]
  tab.press("t")
  expect tab.is_checked("Take 2 is on the tape")
}

// Take 3 has room to go two steps each way, and there are two moves to undo and two to redo.
fn with_room_to_move(browser: Str) -> BrowserTab {
  tab = open_tab("/", browser: browser)
  for key in ["down", "s", "d", "right", "ctrl+z"] {
    for _ in 0..2 { tab.press(key) }
  }

  tab
}

// How the scraps lie, which is selected, and what's playing.
fn outcome(tab: BrowserTab) -> (Text?, List<Text>, Int) {
  (
    tab.stored(:unsent, "shelf"),
    tab.texts(css(".chosen b, .tape button")),
    tab.count(css("[aria-pressed=true]")),
  )
}

test "a held key repeats, unless that would take back its first press" {
  set_time_limit(120s)
  chord = Shortcut.all[each(0..Shortcut.all.size)].keys.replace("mod", "ctrl")
  tapped = with_room_to_move("tapped")
  at_first = outcome(tapped)
  tapped.press(chord)
  after_one = outcome(tapped)
  tapped.press(chord)
  after_two = outcome(tapped)

  held = with_room_to_move("held")
  keys = chord.split('+').list()
  for key in keys { held.key_down(key) }
  held.key_repeat(keys[keys.size - 1])
  expect outcome(held) == if after_two == at_first { after_one } else { after_two }
}

test "keys do nothing while the help is open" {
  tab = open_tab("/")
  tab.click("How to play")
  expect tab.has_text(css("dialog"), "Slide it right")
  expect tab.has_text(css("dialog"), "Find the tightest cut.")
  tab.press("right")
  tab.press("escape")
  expect tab.count(css("dialog")) == 0 and span(tab, "1") == "beats 1 to 12"
}
