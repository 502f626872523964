// The hints on an unfinished tape, as the player meets them. tightening.tests has the other kind.
import test_tabs { BrowserTab, css, open_tab, wait }
import ./helpers { FakeSpeaker, click_times, is_in_sight, open_window, shows_on_screen, span }
import ./keys { Shortcut }
import ./speaker { Speaker }

with test_tabs, Speaker = FakeSpeaker {}

test "hints line a scrap up and then cut it, and are counted even if they're undone" {
  tab = open_tab("/")
  tab.click("Hint")
  expect tab.is_visible("Take 4 was backward, and belongs here.")
    and span(tab, "4") == "beats 4 to 18"
  tab.click("Hint")
  expect tab.is_visible("Take 4 goes on the tape, cut like this.")
    and span(tab, "4") == "beats 9 to 16"
  tab.click("Undo")
  expect not tab.has_text(css(".hint"), "cut like this")
  click_times(tab, "Hint", 5)
  expect tab.has_text(css("#card p"), "right on par. It can't be done in fewer. You had 7 hints.")
}

test "a hint lifts a scrap that isn't needed, selects it and leaves it where it lies" {
  tab = open_tab("/")
  tab.click("Take 2 is on the tape")
  for sentence in [
    "Take 4 was backward, and belongs here.",
    "Take 4 goes on the tape, cut like this.",
    "Take 2 isn't needed.",
  ] {
    tab.click("Hint")
    expect tab.texts(css(".hint")) == [sentence]
  }

  expect tab.texts(css(".chosen > *")) == ["Take 2", "beats 11 to 18"]
  expect not tab.is_checked("Take 2 is on the tape")
}

test "a hint is explained while the tape plays, and gives way to advice at the next listen" {
  tab = open_tab("/")
  tab.click("Play tape")
  tab.click("Hint")
  expect tab.has_text(css(".hint"), "belongs here")
  tab.click("Play from beat 5")
  wait(1s)
  tab.click("Stop")
  expect tab.has_text(css("#card p"), "The announcer talks over beat 5.")
  expect not tab.has_text(css(".hint"), "belongs here")
}

test "a hint is explained while Compare is playing" {
  tab = open_tab("/")
  tab.click("Compare")
  tab.click("Hint")
  expect tab.texts(css(".hint")) == ["Take 4 was backward, and belongs here."]
}

test "whatever is playing, a hint is explained until a key moves a scrap or starts a sound" {
  tab = open_tab("/")
  playing = each(Shortcut.cancel, Shortcut.play, Shortcut.listen, Shortcut.compare)
  tab.press(playing.keys)
  tab.click("Hint")
  tab.focus(helpers.scrap("4"))
  saved = tab.stored(:unsent, "shelf")

  pressed = Shortcut.all[each(0..Shortcut.all.size)]
  tab.press(pressed.keys.replace("mod", "ctrl"))
  has_moved = tab.stored(:unsent, "shelf") != saved

  has_started = match pressed {
    :play => playing == :cancel
    :compare => playing != :compare
    // The hint has selected another scrap than the one that was playing.
    :listen => true
    else => false
  }

  expect tab.has_text(css(".hint"), "belongs here") == not (has_moved or has_started)
}

test "a hint's scrap is on the same screen as its sentence and the Hint button" {
  tab = open_window(390, 800, level: "Jingle")
  tab.click("Hint")
  expect is_in_sight(tab, helpers.scrap("4")) and shows_on_screen(tab, "Hint")
  expect shows_on_screen(tab, css("p", text: "Take 4 was backward, and belongs here."))
}

// Takes every hint, from the top of the page, and gives each one's take and where it put that.
fn follow_hints(tab: BrowserTab, count: Int) -> List<Text> {
  var placed = List<Text>()
  for _ in 1..count {
    tab.click("Hint")
    [name, beats] = tab.texts(css(".chosen > *")) else panic("the tools name a scrap")
    placed.push("{name} at {beats}")
    expect is_in_sight(tab, css(".selected .scrap")) and shows_on_screen(tab, "Hint")
    expect shows_on_screen(tab, css("p[role=status]", showing: "{name} "))
  }

  tab.click("Hint")
  expect shows_on_screen(tab, css("#card")) and not tab.has_text(css(".hint"), "Take")
  placed
}

test "every hint shows its scrap, its sentence and the button, until the last shows the card" {
  set_time_limit(120s)
  width = each(390, 1280)
  if each(true, false) {
    tab = open_window(width, 800, level: "Extended")
    expect follow_hints(tab, 14)[8] == "Take 5b at beats 37 to 57"
    expect tab.has_text(
      css("#card"),
      "It took 9 splices, right on par. It can be done in 6. You had 14 hints.",
    )
  } else {
    tab = open_window(width, 800, level: "Jingle")
    expect follow_hints(tab, 6)[0] == "Take 4 at beats 4 to 18"
    expect tab.has_text(
      css("#card"),
      "It took 3 splices, right on par. It can't be done in fewer. You had 6 hints.",
    )
  }
}
