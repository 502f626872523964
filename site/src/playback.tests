import random
import test_tabs { BrowserTab, css, open_tab, wait }
import ./helpers { FakeSpeaker, click_times, expect_no_gaps, jingle, point_along, sound, track_of }
import ./puzzle { deal }
import ./scrap { Scrap }

with test_tabs, Speaker = FakeSpeaker {}

test "the tape plays the scraps as they lie, mistakes and all, with no gaps in time" {
  set_time_limit(120s)
  tab = open_tab("/")
  tab.click("Take 4 is on the tape")
  tab.click("Play tape")
  wait(20s)
  sent = Speaker.play.calls.map(call => call.args)
  expect sent.size == 32 and tab.is_visible("Play tape") and tab.count(css(".playhead")) == 0
  for at, beat in sent {
    expected = match at {
      0..=9 => sound(at)
      10 => sound(10, chatter_of_take: 1)
      23 | 24 => sound(28 - at, is_backward: true, chatter_of_take: 4)
      11..=25 => sound(28 - at, is_backward: true)
      else => synth.sound_of(jingle, none)
    }

    expect beat.left == expected and beat.right == expected
  }

  expect_no_gaps()
  expect helpers.marks(tab) == "rrrrrrrrrrcbbbbbbbbbbbbbbb......"
}

test "a beat is marked as it's heard, and loses its mark when it changes" {
  tab = open_tab("/")
  tab.click("Play from beat 5")
  wait(1.5s)
  expect tab.attribute(css(".playhead"), "style")?.contains("left: 18.75%") == true
  tab.click("Stop")
  wait(5s)

  // The fourth beat had been sent ahead, and Stop silenced it.
  expect Speaker.play.calls.size == 4 and Speaker.reset.calls.size == 2
  expect helpers.marks(tab) == "....rrr........................."
  tab.click("Slide right")
  expect tab.count(css(".marks .mark")) == 0
}

test "marks come back with the beats that earned them, until another song is opened" {
  set_time_limit(120s)
  earned = "....rrr........................."
  tab = open_tab("/")
  tab.click("Play from beat 5")
  wait(1.5s)
  tab.click("Stop")
  expect helpers.marks(tab) == earned and helpers.figures(tab)[..2] == ["Heard right", "3 of 32"]
  for way_back in ["Undo", "Start over"] {
    tab.click("Slide right")
    expect tab.count(css(".marks .mark")) == 0
    tab.click(way_back)
    expect helpers.marks(tab) == earned and Speaker.play.calls.size == 4
  }

  tab.click("Next song")
  tab.click("Previous song")
  expect tab.count(css(".marks .mark")) == 0
}

test "the second chorus passes for the first until its ending" {
  set_time_limit(120s)
  tab = open_tab("/")
  tab.focus(helpers.scrap("5"))
  tab.click("Turn around")
  click_times(tab, "Slide left", 14)
  click_times(tab, "Trim start right", 3)
  tab.click("Play tape")
  wait(20s)
  expect helpers.marks(tab) == "rrrrrrrrrrwwwwww................"
}

test "a scrap can be heard alone, which stops the tape and earns no marks" {
  set_time_limit(120s)
  tab = open_tab("/")
  tab.click("Play from beat 29")
  tab.click("Listen to take 1")
  wait(20s)
  expect Speaker.play.calls.size == 1 + 12
  expect Speaker.play.calls[1].args.left == sound(0)
  expect tab.count(css(".marks .mark")) == 0
}

test "Compare loops the overlap with the tape in one ear, and follows the scrap as it slides" {
  set_time_limit(120s)
  tab = open_tab("/")
  tab.focus(helpers.scrap("2"))
  tab.click("Compare")
  wait(1.3s)
  expect Speaker.play.calls.map(call => call.args.right) == [12, 13, 12].map(beat => sound(beat))
  expect Speaker.play.calls[0].args.left == sound(10, chatter_of_take: 1)
  tab.click("Slide left")
  wait(1s)
  tab.click("Compare")
  wait(5s)
  expect Speaker.play.calls[3..].map(call => call.args.right) == [sound(14), sound(12)]
  expect Speaker.play.calls[4].args.left == sound(9)
}

test "Compare moves on to the scrap that's selected, even if that overlaps nothing" {
  tab = open_tab("/")
  tab.click("Compare")
  tab.focus(helpers.scrap("5"))
  expect Speaker.play.calls[1].args.right == sound(31, is_backward: true)
  expect Speaker.play.calls[1].args.left == synth.sound_of(jingle, none)
}

test "a browser with no sound says so" {
  tab = open_tab("/")
  Speaker.reset.answer_next(false)
  tab.click("Play tape")
  expect tab.is_visible("This browser can't make sound.")
}

test "a click on the tape plays from that beat" {
  tab = open_tab("/")
  point_along(tab, css(".tape .track"), 6.7)
  tab.pointer_down()
  tab.pointer_up()
  expect Speaker.play.calls[0].args.left == sound(6)
}

test "Compare earns no marks, though the tape is in one ear" {
  tab = open_tab("/")
  tab.focus(helpers.scrap("3"))
  tab.click("Compare")
  wait(1s)
  expect Speaker.play.calls[0].args.left == sound(3) and tab.count(css(".marks .mark")) == 0
}

test "a second press of Listen stops it" {
  tab = open_tab("/")
  click_times(tab, "Listen to take 2", 2)
  wait(2s)
  expect Speaker.play.calls.size == 1 and Speaker.reset.calls.size == 2
}

// Take 5 has 13 beats, lies at beats 18 to 30, and runs backward from the song's last beat.
fn beat_of_take_5(number: Int) -> List<F32> {
  beat = 32 - number
  sound(beat, is_backward: true, chatter_of_take: if beat is 20 | 21 { 5 } else { none })
}

const one_beat = 1m / jingle.tempo

// This returns early in the third beat.
fn listen_to_take_5() -> BrowserTab {
  tab = open_tab("/")
  tab.click("Listen to take 5")
  wait(one_beat * 2 + 150ms)
  tab
}

// Waits for Listen to stop, and gives the beats of take 5 that it played, which have to follow on
// with no gap. Any other sound is 0.
fn heard_of_take_5(tab: BrowserTab) -> List<Int> {
  wait(one_beat * 14)
  expect tab.count(css(".running")) == 0
  expect_no_gaps()
  beats = List.filled_by(13, i => beat_of_take_5(i + 1))
  Speaker.play.calls.map(call => (beats.find(call.args.left) else -1) + 1)
}

fn counting_to(last: Int) -> List<Int> { List.filled_by(last, i => i + 1) }

test "Listen goes on with the scrap's next beat when that's dragged" {
  set_time_limit(120s)
  tab = listen_to_take_5()
  beats = each(-5, -12, 2)
  point_along(tab, track_of("5"), 23.5)
  tab.pointer_down()
  point_along(tab, track_of("5"), 23.5 + F64(beats))
  tab.pointer_up()
  expect helpers.span(tab, "5") == "beats {18 + beats} to {30 + beats}"
  expect heard_of_take_5(tab) == counting_to(13)
}

test "Listen goes on with the scrap's next beat when a key slides it, and Undo puts it back" {
  set_time_limit(120s)
  tab = listen_to_take_5()
  tab.press("left")
  wait(one_beat * 2)
  tab.press("ctrl+z")
  expect heard_of_take_5(tab) == counting_to(13)
}

test "Listen ends early if the scrap's end is trimmed, and plays on if its start is" {
  set_time_limit(120s)
  (key, times, last) = each(("d", 3, 10), ("s", 2, 13))
  tab = listen_to_take_5()
  for _ in 0..times { tab.press(key) }
  expect heard_of_take_5(tab) == counting_to(last)
}

test "Listen goes on when another scrap is selected, until L starts on that one" {
  set_time_limit(120s)
  tab = listen_to_take_5()
  tab.press("up")
  wait(one_beat)
  expect tab.texts(css(".chosen b")) == ["Take 4"]
  expect Speaker.play.calls.map(call => call.args.left) == counting_to(4).map(beat_of_take_5)

  tab.press("l")
  expect tab.name_of(css(".listen[aria-pressed=true]")) == "Listen to take 4"
  expect Speaker.play.calls[4].args.left == sound(17, is_backward: true)
  tab.press("l")
  wait(2s)
  expect Speaker.play.calls.size == 5 and tab.count(css(".running")) == 0
}

type Edit = key_slide | drag | canceled_drag | undone_slide | trim_start | trim_end | turn | lift

// Makes an edit to take 5 on the page, and gives what that makes of a scrap that's never slid. A
// slide goes toward a beat of the tape.
fn make(tab: BrowserTab, change: Edit, unslid: Scrap, toward: Int) -> Scrap {
  arrow = if toward <= 16 { "left" } else { "right" }
  match change {
    :key_slide => tab.press(arrow)
    :drag | :canceled_drag => {
      tab.hover(helpers.scrap("5"))
      tab.pointer_down()
      point_along(tab, track_of("5"), F64(toward) - 0.5)
      if change == :canceled_drag { tab.press("escape") }
      tab.pointer_up()
    }
    :undone_slide => {
      before = helpers.span(tab, "5")
      tab.press(arrow)
      if helpers.span(tab, "5") != before { tab.press("ctrl+z") }
    }
    :trim_start => tab.press("s")
    :trim_end => tab.press("d")
    :turn => tab.press("r")
    :lift => tab.press("t")
  }

  match change {
    :trim_start => unslid.after(:trim_start(unslid.place.start + 1))
    :trim_end => unslid.after(:trim_end(unslid.place.end - 1))
    :turn => unslid.after(:reverse)
    else => unslid
  }
}

test "whatever is done to a scrap during Listen, it sounds as if it had never been slid" {
  set_time_limit(120s)
  var dice = random.new(each(1..=12))
  tab = open_tab("/")
  tab.click("Listen to take 5")
  wait(150ms)
  var unslid = deal(:jingle, 1).scraps[4]
  var at = unslid.place.start, beats_sent = 0
  while at < unslid.place.end {
    beats_sent += 1
    expect Speaker.play.calls.size == beats_sent
    expect Speaker.play.calls[beats_sent - 1].args.left
      == synth.sound_of(jingle, unslid.frame_at(at))
    for _ in 0..dice.below(4) {
      unslid = make(tab, Edit.all[dice.below(Edit.all.size)], unslid, dice.below(32) + 1)
    }

    at = max(at + 1, unslid.place.start)
    wait(one_beat)
  }

  wait(2s)
  expect Speaker.play.calls.size == beats_sent and tab.count(css(".running")) == 0
}
