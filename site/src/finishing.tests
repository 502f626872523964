// When a finished tape plays by itself, and shows the card.
import test_tabs { css, open_tab, wait }
import ./helpers {
  FakeSpeaker, arrange, click_times, finish, is_in_sight, jingle, open_window, scrap, sound, span,
  x_of,
}
import ./speaker { Speaker }

with test_tabs, Speaker = FakeSpeaker {}

test "the finished tape plays by itself from beginning to end, and is exactly the song" {
  set_time_limit(120s)
  tab = open_tab("/")
  expect tab.texts(css("dd")) == ["0 of 32", "0", "3"] and not tab.is_visible("Keep a copy")
  finish(tab)
  expect tab.texts(css("#card p"))
    == ["One clean song! It took 3 splices, right on par. It can't be done in fewer."]
  wait(30s)
  expect Speaker.play.calls.map(call => call.args.left) == List.filled_by(32, beat => sound(beat))
  expect tab.texts(css("dd")) == ["3", "3", "3", "3"] and helpers.marks(tab) == "r".repeat(32)
}

test "the moves in README.md finish Jingle 1" {
  set_time_limit(120s)
  tab = open_tab("/")
  tab.click(helpers.scrap("4"))
  tab.click("Turn around")
  click_times(tab, "Slide left", 8)
  click_times(tab, "Trim start right", 3)
  expect tab.texts(css(".chosen > *")) == ["Take 4", "beats 7 to 18"]

  tab.click(helpers.scrap("3"))
  click_times(tab, "Slide right", 9)
  click_times(tab, "Trim start right", 2)
  expect tab.texts(css(".chosen > *")) == ["Take 3", "beats 15 to 28"]

  tab.click(helpers.scrap("5"))
  tab.click("Turn around")
  click_times(tab, "Slide right", 2)
  click_times(tab, "Trim start right", 3)
  expect helpers.score_sentence(tab).starts_with("It took 3 splices, right on par")
  expect tab.is_visible("Stop") and not tab.is_checked("Take 2 is on the tape")
}

test "the tape starts by itself only on a move that finishes it" {
  tab = open_tab("/")
  finish(tab)
  tab.click("Stop")
  arrange(tab, "2", trim: 1)
  expect tab.is_visible("One clean song!") and tab.is_visible("Play tape")
  tab.click("Slide right")
  expect not tab.is_visible("One clean song!") and tab.is_visible("Play tape")
  tab.click("Slide right")
  expect tab.is_visible("One clean song!") and tab.is_visible("Stop")
}

test "a tape that Undo or Redo finishes doesn't play" {
  set_time_limit(120s)
  tab = open_tab("/")
  click_times(tab, "Hint", 6)
  tab.click("Stop")
  sent = Speaker.play.calls.size
  for (spoils, finishes) in [("Undo", "Redo"), ("Start over", "Undo")] {
    tab.click(spoils)
    expect not tab.is_visible("One clean song!")
    tab.click(finishes)
    wait(1s)
    expect tab.is_visible("One clean song!") and tab.is_visible("Play tape")
    expect Speaker.play.calls.size == sent
  }
}

test "a slide that finishes the tape ends Listen, and plays the tape from beat 1" {
  set_time_limit(120s)
  one_beat = 1m / jingle.tempo
  tab = open_tab("/")
  click_times(tab, "Hint", 6)
  tab.click("Stop")
  tab.click("Slide left")
  expect span(tab, "5") == "beats 23 to 31"
  tab.click("Listen to take 5")
  wait(one_beat * 2 + 150ms)
  sent = Speaker.play.calls.size
  tab.click("Slide right")
  wait(one_beat * 2 + 150ms)
  expect tab.attribute("Listen to take 5", "aria-pressed") == "false"
  expect tab.is_visible("One clean song!") and tab.is_visible("Stop")
  expect Speaker.play.calls[sent..].map(call => call.args.left) == [sound(0), sound(1), sound(2)]
}

test "a drag that finishes the tape plays it and shows the card, once it's let go" {
  set_time_limit(120s)
  tab = open_window(1280, 420, level: "Jingle")
  click_times(tab, "Hint", 6)
  tab.click("Stop")
  tab.click("Slide left")
  tab.point_at(helpers.scrap("5"), x_of(tab, 3.0), 20.0)
  tab.pointer_down()
  tab.point_at(helpers.scrap("5"), x_of(tab, 4.0), 20.0)
  expect span(tab, "5") == "beats 24 to 32" and tab.is_visible("Play tape")
  expect tab.bounding_box(css("#card")).y < 0.0
  tab.pointer_up()
  expect tab.is_visible("Stop") and tab.bounding_box(css("#card")).y >= 0.0
}

test "a move that finishes the tape shows the card, and the next shows its scrap again" {
  set_time_limit(120s)
  tab = open_window(390, 380, level: "Jingle")
  finish(tab)
  card = tab.bounding_box(css("#card"))
  expect card.y >= 0.0 and card.y + card.height <= tab.bounding_box(css(".tools")).y
  expect not is_in_sight(tab, scrap("5"))
  tab.press("s")
  expect tab.is_visible("One clean song!") and is_in_sight(tab, scrap("5"))
}
