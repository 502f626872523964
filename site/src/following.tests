// These count beats from 1, as the page does.
import test_tabs { BrowserTab, css, wait }
import ./helpers {
  FakeSpeaker, beat_width, clearance, click_times, expect_no_gaps, is_in_sight, open_window,
  point_along, shows_on_screen, track_of, view_of,
}
import ./speaker { Speaker }

with test_tabs, Speaker = FakeSpeaker {}

// A test's window has no scroll bar, so this is what one would leave of 390 pixels.
const phone_width = 375

// The first and last beats that show whole, clear of the take names.
fn showing(tab: BrowserTab) -> (Int, Int) {
  (room, width) = (clearance(tab, css(".tape .track")), beat_width(tab))
  hidden = [room.left, room.right].map(pixels => (-pixels / width).ceil().to_int_clamped(0, 64))
  (hidden[0] + 1, tab.count(css(".marks > div")) - hidden[1])
}

// A tape that's playing, whose beat `first` was sent to start at `starts_at` seconds.
data Playing { tab: BrowserTab, first: Int, starts_at: F64, beat_seconds: F64 }

// This has to come straight after the press that starts the tape.
fn playing_from(tab: BrowserTab, first: Int) -> Playing {
  sent = Speaker.play.calls.last()?.args else panic("a press sends its first beat at once")
  Playing { tab, first, starts_at: sent.at, beat_seconds: F64(sent.left.size) / 32_000.0 }
}

fn play_from(tab: BrowserTab, first: Int) -> Playing {
  tab.click(if first == 1 { "Play tape" } else { "Play from beat {first}" })
  playing_from(tab, first)
}

// This returns within a frame of the beat's start, which is too soon for any glide to have ended.
fn Playing.wait_for(self, beat: Int) {
  due = (@starts_at + F64(beat - @first) * @beat_seconds) * 1000.0
  wait(
    Duration.from_ms(due.to_int() else panic("a time is finite"))
      + 10ms
      - Duration.from_ms(Clock.now().ms())
  )
}

// Plays on from one beat to another, and gives each beat at which the mat moved, with the first and
// last that it then showed. Every beat has to show as it begins, and the page has to keep still.
fn Playing.jumps(self, from: Int, to: Int) -> List<(Int, Int, Int)> {
  var found = List<(Int, Int, Int)>()
  var before = view_of(@tab)
  var shown = showing(@tab)
  for beat in from..=to {
    @wait_for(beat)
    now = view_of(@tab)
    if now != before {
      shown = showing(@tab)
      found.push((beat, shown.0, shown.1))
    }

    expect shown.0 <= beat <= shown.1 and now.1 == before.1
    before = now
  }

  found
}

// Each beat was sent once, to start just as the one before it ended.
fn expect_unbroken_sound(beats: Int) {
  expect Speaker.play.calls.size == beats and Speaker.reset.calls.size == 1
  expect_no_gaps()
}

const whole_plays: List<(Text, Int, List<(Int, Int, Int)>)> = [
  ("Extended", 64, [(32, 32, 62), (63, 34, 64)]),
  ("Single", 48, [(32, 18, 48)]),
  ("Jingle", 32, [(32, 2, 32)]),
]

test "the mat jumps as a hidden beat begins, and stays there when the tape runs out" {
  set_time_limit(120s)
  (level, length, expected) = whole_plays[each(0..whole_plays.size)]
  tab = open_window(phone_width, 800, level: level)
  (unscrolled, saved) = (view_of(tab), tab.stored(:unsent, "shelf"))
  expect showing(tab) == (1, 31)
  expect play_from(tab, 1).jumps(1, length) == expected
  at_last_beat = view_of(tab)
  wait(2s)
  expect tab.is_visible("Play tape") and view_of(tab) == at_last_beat
  expect at_last_beat.1 == unscrolled.1
  expect tab.is_disabled("Undo") and tab.stored(:unsent, "shelf") == saved
  expect_unbroken_sound(length)
}

test "a jump puts the beat just where beat 1 lies on an unscrolled mat" {
  set_time_limit(120s)
  tab = open_window(phone_width, 800, level: "Extended")
  home = tab.bounding_box(css(".tape .track")).x
  play_from(tab, 25).wait_for(32)
  expect tab.bounding_box(css(".playhead")).x == home
}

test "a tape that hints finish is followed from beat 1, and the card stays on the screen" {
  set_time_limit(120s)
  tab = open_window(phone_width, 800, level: "Extended")
  click_times(tab, "Hint", 14)
  expect showing(tab).0 > 1 and shows_on_screen(tab, css("#card"))
  expect playing_from(tab, 1).jumps(1, 64) == [(1, 1, 31), (32, 32, 62), (63, 34, 64)]
  expect shows_on_screen(tab, css("#card")) and tab.texts(css(".chosen b")) == ["Take 4b"]
  expect tab.count(css(".marks .right")) == 64
}

test "the mat follows from the ruler though the page is scrolled, and Stop leaves it where it is" {
  set_time_limit(120s)
  tab = open_window(phone_width, 800, level: "Extended")
  top = view_of(tab).1
  tape = play_from(tab, 25)
  expect tape.jumps(25, 28).is_empty()
  tab.scroll_by(css(".tape .track"), 0.0, 100.0)
  expect tape.jumps(29, 40) == [(32, 32, 62)] and view_of(tab).1 == top - 100.0
  tab.click("Stop")
  wait(2s)
  expect showing(tab) == (32, 62)
  expect play_from(tab, 1).jumps(1, 2) == [(1, 1, 31)]
}

fn scroll_mat(tab: BrowserTab, pixels: F64) { tab.scroll_by(css(".tape .margin"), pixels, 0.0) }

test "Space starts a tape that's followed" {
  set_time_limit(120s)
  tab = open_window(phone_width, 800, level: "Extended")
  tab.focus(helpers.scrap("1a"))
  scroll_mat(tab, 2000.0)
  tab.press("space")
  expect playing_from(tab, 1).jumps(1, 2) == [(1, 1, 31)]
}

test "a click on the tape starts one that's followed, even on a beat that only partly shows" {
  set_time_limit(120s)
  tab = open_window(phone_width, 800, level: "Extended")
  point_along(tab, css(".tape .track"), 31.2)
  tab.pointer_down()
  tab.pointer_up()
  expect playing_from(tab, 32).jumps(32, 33) == [(32, 32, 62)]
}

test "Compare and Listen aren't followed, even when they take over from the tape" {
  set_time_limit(120s)
  tab = open_window(phone_width, 800, level: "Extended")
  tab.focus(helpers.scrap("1a"))
  scroll_mat(tab, 2000.0)
  before = view_of(tab)
  if each(false, true) { tab.click("Play from beat 37") }
  if each(false, true) { tab.click("Compare") } else { tab.press("l") }
  wait(2s)
  expect clearance(tab, css(".playhead")).left < 0.0
  expect showing(tab) == (34, 64) and view_of(tab) == before
}

test "nothing scrolls in a window that shows the whole tape" {
  set_time_limit(120s)
  tab = open_window(1280, 800, level: "Extended")
  before = view_of(tab)
  expect play_from(tab, 1).jumps(1, 64).is_empty()
  wait(2s)
  expect showing(tab) == (1, 64) and view_of(tab) == before
}

test "scrolling the mat stops it following, until the tape is next started" {
  set_time_limit(120s)
  tab = open_window(phone_width, 800, level: "Extended")
  tape = play_from(tab, 1)
  tape.wait_for(5)
  scroll_mat(tab, 96.0)
  for beat in [6, 44, 64] {
    tape.wait_for(beat)
    expect showing(tab) == (13, 43)
  }

  wait(2s)
  expect showing(tab) == (13, 43) and tab.is_visible("Play tape")
  expect_unbroken_sound(64)
  expect play_from(tab, 37).jumps(37, 45) == [(44, 34, 64)]
}

test "any sideways scroll stops it, even one before the first beat or one that's taken back" {
  set_time_limit(120s)
  tab = open_window(phone_width, 800, level: "Extended")
  tape = play_from(tab, 25)
  if each(false, true) { tape.wait_for(26) }
  scroll_mat(tab, 2.0)
  if each(false, true) { scroll_mat(tab, -2.0) }
  before = view_of(tab)
  tape.wait_for(33)
  expect view_of(tab) == before
}

test "starting the tape again while it plays has the mat follow again" {
  set_time_limit(120s)
  tab = open_window(phone_width, 800, level: "Extended")
  play_from(tab, 25).wait_for(26)
  scroll_mat(tab, 16.0)
  expect play_from(tab, 25).jumps(25, 35) == [(34, 34, 64)]
}

test "a finger that swipes the mat stops it following, and one that swipes the page doesn't" {
  set_time_limit(120s)
  tab = open_window(phone_width, 800, level: "Extended", has_touch_screen: true)
  tape = play_from(tab, 25)
  (is_sideways, before) = (each(false, true), view_of(tab))
  margin = css(".caption")
  tab.finger_down(margin, 80.0, 10.0)
  if is_sideways {
    tab.finger_move(margin, 40.0, 10.0)
  } else {
    tab.finger_move(margin, 80.0, -30.0)
  }

  tab.finger_up()
  tape.wait_for(28)
  swiped = view_of(tab)
  expect (swiped.0 != before.0) == is_sideways and (swiped.1 != before.1) != is_sideways
  tape.wait_for(50)
  expect if is_sideways { view_of(tab) == swiped } else { showing(tab) == (32, 62) }
}

test "a key or a tool that scrolls the mat to its scrap stops it following" {
  set_time_limit(120s)
  tab = open_window(phone_width, 800, level: "Extended")
  tab.focus(helpers.scrap("1a"))
  tape = play_from(tab, 25)
  tape.wait_for(33)
  expect not is_in_sight(tab, helpers.scrap("1a"))
  if each(false, true) { tab.click("Slide right") } else { tab.press("r") }
  tape.wait_for(35)
  expect is_in_sight(tab, helpers.scrap("1a"))
}

test "a hint that scrolls the mat to its stretch stops it following" {
  set_time_limit(120s)
  tab = open_window(phone_width, 800, level: "Extended")
  click_times(tab, "Hint", 14)
  tape = play_from(tab, 37)
  tape.wait_for(38)
  tab.click("Hint")
  tape.wait_for(48)
  expect is_in_sight(tab, css(".stretch"))
}

test "a tool whose scrap is in sight already leaves the mat following" {
  set_time_limit(120s)
  tab = open_window(phone_width, 800, level: "Extended")
  tape = play_from(tab, 25)
  tape.wait_for(30)
  tab.click("Slide right")
  expect tape.jumps(31, 33) == [(32, 32, 62)]
}

test "following waits while a scrap is held, and catches up when it's let go or put back" {
  set_time_limit(120s)
  tab = open_window(phone_width, 800, level: "Extended")
  tape = play_from(tab, 25)
  point_along(tab, track_of("1a"), 8.0)
  tab.pointer_down()
  point_along(tab, track_of("1a"), 9.0)
  tape.wait_for(33)
  expect helpers.span(tab, "1a") == "beats 2 to 17" and showing(tab) == (1, 31)

  point_along(tab, track_of("1a"), 10.0)
  is_put_back = each(false, true)
  if is_put_back { tab.press("escape") }
  tab.pointer_up()
  expect helpers.span(tab, "1a") == if is_put_back { "beats 1 to 16" } else { "beats 3 to 18" }
  expect showing(tab) == (33, 63)
  tape.wait_for(64)
  expect showing(tab) == (34, 64)
}

test "the mat goes on following as the window is resized, and jumps at once if that hides the beat" {
  set_time_limit(120s)
  tab = open_window(phone_width, 800, level: "Extended")
  tape = play_from(tab, 25)
  tape.wait_for(33)

  // The browser scrolls the mat back for the first of these.
  for (width, expected) in [(535, (15, 64)), (800, (1, 64)), (295, (33, 53))] {
    tab.resize(width, 800)
    expect showing(tab) == expected
  }

  tape.wait_for(52)
  expect tape.jumps(53, 55) == [(54, 44, 64)]
  scroll_mat(tab, -200.0)
  tab.resize(phone_width, 800)
  tape.wait_for(57)
  expect showing(tab) == (19, 50)
}
