import test_tabs { BrowserTab, css, open_blank_tab, open_tab }
import ./helpers { jingle }
import ./scrap { Frame }
import ./sketch

with test_tabs

test "the page opens with five scraps, and only the opening on the tape" {
  tab = open_tab("/")
  expect tab.count(css(".scrap")) == 5
  expect tab.count(css(".off .scrap")) == 4
  expect tab.count(css(".tape .take-1")) > 0 and tab.count(css(".tape .take-2")) == 0
  expect tab.count(css(".splice")) == 0
}

test "the notes show only when they're asked for, and the choice is remembered" {
  tab = open_tab("/")
  expect not tab.is_visible(css(".tape .melody"))
  tab.click("Show the notes")
  tab.reload()
  expect tab.is_visible(css(".tape .melody"))
}

test "a scrap is drawn from the beats that it has, in the order that they'd play" {
  tab = open_tab("/")
  helpers.arrange(tab, 4, trim: 12)
  frames = [5, 4, 3].map(beat => some(Frame {
    take_number: 4,
    beat,
    is_backward: true,
    has_chatter: beat > 3,
  }))

  expect tab.attribute(css("#scrap-3 .melody"), "d") == sketch.melody(jingle, frames)
  expect tab.attribute(css("#scrap-3 .waveform"), "d") == sketch.waveform(jingle, frames)
}

test "the beats that another scrap covers are shaded" {
  tab = open_tab("/")
  helpers.arrange(tab, 2, slide: -1)
  expect tab.count(css("#scrap-0 .covered")) == 3 and tab.count(css(".covered")) == 3
}

test "the longest song fits a phone, where only the mat scrolls sideways" {
  tab = open_blank_tab()
  tab.add_touch_screen()
  tab.resize(360, 740)
  tab.visit("/")
  tab.click("Extended")
  expect not tab.overflows_horizontally(css("html")) and tab.overflows_horizontally(css(".bench"))
}

test "nothing that's pressed at random breaks the page" {
  set_time_limit(120s)
  open_tab("/").run_random_steps(80)
}

test "what's trimmed off is still drawn, as it was" {
  tab = open_tab("/")
  whole = tab.attribute(css("#scrap-3 .waveform"), "d")
  helpers.arrange(tab, 4, trim: 3)
  expect tab.attribute(css("#track-3 .offcuts .waveform"), "d") == whole
}

fn on_a_phone(has_touch_screen: Bool) -> BrowserTab {
  tab = open_blank_tab()
  if has_touch_screen { tab.add_touch_screen() }
  tab.resize(390, 800)
  tab.visit("/")
  tab
}

// A touch screen has taller buttons.
test "a phone's first screen has the tape and four whole lanes, and every control" {
  tab = on_a_phone(each(false, true))
  tab.click(each("Jingle", "Single", "Extended"))
  fourth = tab.bounding_box(css("#track-3"))
  expect tab.bounding_box(css("h1")).y >= 0.0
  expect fourth.y + fourth.height <= tab.bounding_box(css(".tools")).y
  expect tab.has_text(css(".intro p"), "Cut one clean copy from the scraps.")
  for control in [
    "Jingle", "Single", "Extended", "Previous song", "Next song", "How to play", "Show the notes",
    "Play tape", "Hint",
  ] {
    expect tab.is_visible(control)
  }
}

test "on a phone, the card has room for a finished tape's words and buttons, so the mat stays put" {
  set_time_limit(120s)
  tab = on_a_phone(each(false, true))
  before = tab.bounding_box(css(".top")).height
  helpers.click_times(tab, "Hint", 6)
  helpers.arrange(tab, 2, slide: 2)
  for _ in 0..5 { tab.press("d") }
  expect tab.has_text(css("#card p"), "Can you do it in fewer? You had 6 hints.")
  expect tab.is_visible("Keep a copy") and tab.bounding_box(css(".top")).height == before
}
