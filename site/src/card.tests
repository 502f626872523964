import test_tabs { BrowserTab, css, open_tab, wait }
import ./helpers {
  FakeSpeaker, arrange, click_times, figures, finish, has_star, is_in_sight, jingle, open_window,
  score_sentence, shows_on_screen, sound, span, x_of,
}
import ./keys { Shortcut }
import ./speaker { Speaker }
import ./wav

with test_tabs, Speaker = FakeSpeaker {}

test "the finished tape plays by itself from beginning to end, and is exactly the song" {
  set_time_limit(120s)
  tab = open_tab("/")
  expect tab.texts(css("dd")) == ["0 of 32", "0", "3"] and not tab.is_visible("Keep a copy")
  finish(tab)
  expect tab.texts(css("#card p"))
    == ["One clean song! It took 3 splices, right on par. It can't be done in fewer."]
  wait(30s)
  expect Speaker.play.calls.map(call => call.args.left) == List.filled_by(32, beat => sound(beat))
  expect tab.texts(css("dd")) == ["3", "3", "3", "3"] and helpers.marks(tab) == "r".repeat(32)
}

test "only the beats that are right are counted" {
  tab = open_tab("/")
  tab.click("Play from beat 9")
  wait(5s)
  expect tab.texts(css("dd"))[0] == "2 of 32"
}

test "a finished tape can be spoiled, and finished again with more splices" {
  tab = open_tab("/")
  finish(tab)
  arrange(tab, "2", slide: 1)
  expect not tab.is_visible("One clean song!")

  // In its own place, take 2 plays two beats, and take 3 covers its chatter.
  tab.click("Slide right")
  expect tab.has_text(css("#card p"), "It took 4 splices, which is 1 over par.")
}

fn expect_copy_of_song(tab: BrowserTab) {
  wait(100ms)
  [file] = tab.downloads() else panic("there should be one file")
  expect file.name == "{jingle.title}.wav"
  expect file.body
    == wav.encode(List.filled_by(32, beat => beat).flat_map(beat => sound(beat)), 32_000)
}

test "the copy is a WAV file of the song" {
  tab = open_tab("/")
  finish(tab)
  tab.click("Keep a copy")
  expect_copy_of_song(tab)
}

test "the copy is the song that was finished at the press, whatever is done next" {
  set_time_limit(120s)
  tab = open_tab("/")
  click_times(tab, "Hint", 6)
  tab.click("Keep a copy")
  expect tab.downloads().is_empty()
  tab.click(each("Start over", "Another song", "Extended"))
  expect_copy_of_song(tab)
}

test "a copy that's kept in the middle of a drag is still the clean song" {
  set_time_limit(120s)
  tab = open_tab("/")
  click_times(tab, "Hint", 6)
  tab.point_at(helpers.scrap("3"), 100.0, 20.0)
  tab.pointer_down()
  tab.point_at(helpers.scrap("3"), 200.0, 20.0)
  expect span(tab, "3") == "beats 20 to 26"
  tab.press_in("Keep a copy", "enter")
  expect_copy_of_song(tab)
}

test "a second press before the first file has arrived gives a second file" {
  set_time_limit(120s)
  tab = open_tab("/")
  click_times(tab, "Hint", 6)
  click_times(tab, "Keep a copy", 2)
  expect tab.downloads().is_empty()
  wait(200ms)
  [first, second] = tab.downloads() else panic("there should be two files")
  expect first.name == "Midnight Heart.wav" and first.body.size == 1_087_468 and second == first
}

test "hints line a scrap up and then cut it, and are counted even if they're undone" {
  tab = open_tab("/")
  tab.click("Hint")
  expect tab.is_visible("Take 4 was backward, and belongs here.")
    and span(tab, "4") == "beats 4 to 18"
  tab.click("Hint")
  expect tab.is_visible("Take 4 goes on the tape, cut like this.")
    and span(tab, "4") == "beats 9 to 16"
  tab.click("Undo")
  expect not tab.has_text(css(".hint"), "cut like this")
  click_times(tab, "Hint", 5)
  expect tab.has_text(css("#card p"), "right on par. It can't be done in fewer. You had 7 hints.")
}

test "a hint lifts a scrap that isn't needed, selects it and leaves it where it lies" {
  tab = open_tab("/")
  tab.click("Take 2 is on the tape")
  for sentence in [
    "Take 4 was backward, and belongs here.",
    "Take 4 goes on the tape, cut like this.",
    "Take 2 isn't needed.",
  ] {
    tab.click("Hint")
    expect tab.texts(css(".hint")) == [sentence]
  }

  expect tab.texts(css(".chosen > *")) == ["Take 2", "beats 11 to 18"]
  expect not tab.is_checked("Take 2 is on the tape")
}

test "a hint is explained while the tape plays, and gives way to advice at the next listen" {
  tab = open_tab("/")
  tab.click("Play tape")
  tab.click("Hint")
  expect tab.has_text(css(".hint"), "belongs here")
  tab.click("Play from beat 5")
  wait(1s)
  tab.click("Stop")
  expect tab.has_text(css("#card p"), "The announcer talks over beat 5.")
  expect not tab.has_text(css(".hint"), "belongs here")
}

test "a hint is explained while Compare is playing" {
  tab = open_tab("/")
  tab.click("Compare")
  tab.click("Hint")
  expect tab.texts(css(".hint")) == ["Take 4 was backward, and belongs here."]
}

test "whatever is playing, a hint is explained until a key moves a scrap or starts a sound" {
  tab = open_tab("/")
  playing = each(Shortcut.cancel, Shortcut.play, Shortcut.listen, Shortcut.compare)
  tab.press(playing.keys)
  tab.click("Hint")
  tab.focus(helpers.scrap("4"))
  saved = tab.stored(:unsent, "shelf")

  pressed = Shortcut.all[each(0..Shortcut.all.size)]
  tab.press(pressed.keys.replace("mod", "ctrl"))
  has_moved = tab.stored(:unsent, "shelf") != saved

  has_started = match pressed {
    :play => playing == :cancel
    :compare => playing != :compare
    // The hint has selected another scrap than the one that was playing.
    :listen => true
    else => false
  }

  expect tab.has_text(css(".hint"), "belongs here") == not (has_moved or has_started)
}

test "the tape starts by itself only on a move that finishes it" {
  tab = open_tab("/")
  finish(tab)
  tab.click("Stop")
  arrange(tab, "2", trim: 1)
  expect tab.is_visible("One clean song!") and tab.is_visible("Play tape")
  tab.click("Slide right")
  expect not tab.is_visible("One clean song!") and tab.is_visible("Play tape")
  tab.click("Slide right")
  expect tab.is_visible("One clean song!") and tab.is_visible("Stop")
}

test "a tape that Undo or Redo finishes doesn't play" {
  set_time_limit(120s)
  tab = open_tab("/")
  click_times(tab, "Hint", 6)
  tab.click("Stop")
  sent = Speaker.play.calls.size
  for (spoils, finishes) in [("Undo", "Redo"), ("Start over", "Undo")] {
    tab.click(spoils)
    expect not tab.is_visible("One clean song!")
    tab.click(finishes)
    wait(1s)
    expect tab.is_visible("One clean song!") and tab.is_visible("Play tape")
    expect Speaker.play.calls.size == sent
  }
}

test "a slide that finishes the tape ends Listen, and plays the tape from beat 1" {
  set_time_limit(120s)
  one_beat = 1m / jingle.tempo
  tab = open_tab("/")
  click_times(tab, "Hint", 6)
  tab.click("Stop")
  tab.click("Slide left")
  expect span(tab, "5") == "beats 23 to 31"
  tab.click("Listen to take 5")
  wait(one_beat * 2 + 150ms)
  sent = Speaker.play.calls.size
  tab.click("Slide right")
  wait(one_beat * 2 + 150ms)
  expect tab.attribute("Listen to take 5", "aria-pressed") == "false"
  expect tab.is_visible("One clean song!") and tab.is_visible("Stop")
  expect Speaker.play.calls[sent..].map(call => call.args.left) == [sound(0), sound(1), sound(2)]
}

test "a drag that finishes the tape plays it and shows the card, once it's let go" {
  set_time_limit(120s)
  tab = open_window(1280, 420, level: "Jingle")
  click_times(tab, "Hint", 6)
  tab.click("Stop")
  tab.click("Slide left")
  tab.point_at(helpers.scrap("5"), x_of(tab, 3.0), 20.0)
  tab.pointer_down()
  tab.point_at(helpers.scrap("5"), x_of(tab, 4.0), 20.0)
  expect span(tab, "5") == "beats 24 to 32" and tab.is_visible("Play tape")
  expect tab.bounding_box(css("#card")).y < 0.0
  tab.pointer_up()
  expect tab.is_visible("Stop") and tab.bounding_box(css("#card")).y >= 0.0
}

test "a hint's scrap is on the same screen as its sentence and the Hint button" {
  tab = open_window(390, 800, level: "Jingle")
  tab.click("Hint")
  expect is_in_sight(tab, helpers.scrap("4")) and shows_on_screen(tab, "Hint")
  expect shows_on_screen(tab, css("p", text: "Take 4 was backward, and belongs here."))
}

// Takes every hint, from the top of the page, and gives each one's take and where it put that.
fn follow_hints(tab: BrowserTab, count: Int) -> List<Text> {
  var placed = List<Text>()
  for _ in 1..count {
    tab.click("Hint")
    [name, beats] = tab.texts(css(".chosen > *")) else panic("the tools name a scrap")
    placed.push("{name} at {beats}")
    expect is_in_sight(tab, css(".selected .scrap")) and shows_on_screen(tab, "Hint")
    expect shows_on_screen(tab, css("p[role=status]", showing: "{name} "))
  }

  tab.click("Hint")
  expect shows_on_screen(tab, css("#card")) and not tab.has_text(css(".hint"), "Take")
  placed
}

test "every hint shows its scrap, its sentence and the button, until the last shows the card" {
  set_time_limit(120s)
  width = each(390, 1280)
  if each(true, false) {
    tab = open_window(width, 800, level: "Extended")
    expect follow_hints(tab, 14)[8] == "Take 5b at beats 37 to 57"
    expect tab.has_text(
      css("#card"),
      "It took 9 splices, right on par. It can be done in 6. You had 14 hints.",
    )
  } else {
    tab = open_window(width, 800, level: "Jingle")
    expect follow_hints(tab, 6)[0] == "Take 4 at beats 4 to 18"
    expect tab.has_text(
      css("#card"),
      "It took 3 splices, right on par. It can't be done in fewer. You had 6 hints.",
    )
  }
}

test "a finished tape has no count of beats heard right, until it's started over" {
  tab = open_tab("/")
  click_times(tab, "Hint", 6)
  tab.reload()
  expect tab.is_visible("One clean song!")
  expect figures(tab) == ["Splices", "3", "Par", "3", "Best", "3", "Fewest", "3"]
  tab.click("Start over")
  expect figures(tab)
    == ["Heard right", "0 of 32", "Splices", "0", "Par", "3", "Best", "3", "Fewest", "3"]
}

test "Fewest is secret until a song has a Best, and there's a star only once Best is down to it" {
  set_time_limit(120s)
  tab = open_window(1280, 800, level: "Single")
  click_times(tab, "Hint", 9)
  expect not tab.has_text(css("#card"), "Fewest") and not has_star(tab)
  tab.click("Hint")
  expect figures(tab) == ["Splices", "6", "Par", "6", "Best", "6", "Fewest", "5"]
  expect score_sentence(tab)
    == "It took 6 splices, right on par. It can be done in 5. You had 10 hints."
  expect not has_star(tab)

  tab.click("Jingle")
  expect figures(tab) == ["Heard right", "0 of 32", "Splices", "0", "Par", "3"]
  click_times(tab, "Hint", 6)
  expect has_star(tab)
  tab.click("Next song")
  expect not tab.has_text(css("#card"), "Fewest") and not has_star(tab)
}

test "the card's five figures share one line, however wide the window is" {
  set_time_limit(120s)
  tab = open_tab("/")
  tab.store(:unsent, "shelf", `{"level": "extended", "works": [[["extended", 1], {"best": 12}]]}`)
  tab.reload()
  tab.click("Play tape")
  wait(6s)
  expect tab.texts(css("dd")) == ["11 of 64", "0", "9", "12", "6"]
  for width in [390, 600, 601, 960, 961, 1199, 1200] {
    tab.resize(width, 800)
    boxes = tab.bounding_boxes(css("#card dl > div"))
    expect boxes[4].y == boxes[0].y and not tab.overflows_horizontally(css("#card dl"))
  }
}
