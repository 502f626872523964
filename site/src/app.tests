import test_tabs { BrowserTab, css, open_tab }
import ./helpers { figures, has_star, jingle, open_window }
import ./scrap { Frame }
import ./sketch

with test_tabs

test "the page opens with five scraps, and only the opening on the tape" {
  tab = open_tab("/")
  expect tab.count(css(".scrap")) == 5
  expect tab.count(css(".off .scrap")) == 4
  expect tab.count(css(".tape .take-1")) > 0 and tab.count(css(".tape .take-2")) == 0
  expect tab.count(css(".splice")) == 0
}

test "the notes show only when they're asked for, and the choice is remembered" {
  tab = open_tab("/")
  expect not tab.is_visible(css(".tape .melody"))
  tab.click("Show the notes")
  tab.reload()
  expect tab.is_visible(css(".tape .melody"))
}

test "a scrap is drawn from the beats that it has, in the order that they'd play" {
  tab = open_tab("/")
  helpers.arrange(tab, "4", trim: 12)
  frames = [5, 4, 3].map(beat => some(Frame {
    take_number: 4,
    beat,
    is_backward: true,
    has_chatter: beat > 3,
  }))

  expect tab.attribute(css("#scrap-3 .melody"), "d") == sketch.melody(jingle, frames)
  expect tab.attribute(css("#scrap-3 .waveform"), "d") == sketch.waveform(jingle, frames)
}

test "the beats that another scrap covers are shaded" {
  tab = open_tab("/")
  helpers.arrange(tab, "2", slide: -1)
  expect tab.count(css("#scrap-0 .covered")) == 3 and tab.count(css(".covered")) == 3
}

test "the longest song fits a phone, where only the mat scrolls sideways" {
  tab = open_window(360, 740, level: "Extended", has_touch_screen: true)
  expect not tab.overflows_horizontally(css("html")) and tab.overflows_horizontally(css(".bench"))
}

test "nothing that's pressed at random breaks the page" {
  set_time_limit(120s)
  open_tab("/").run_random_steps(80)
}

test "what's trimmed off is still drawn, as it was" {
  tab = open_tab("/")
  whole = tab.attribute(css("#scrap-3 .waveform"), "d")
  helpers.arrange(tab, "4", trim: 3)
  expect tab.attribute(css("#track-3 .offcuts .waveform"), "d") == whole
}

// Everything shows, from `top` down to the fourth lane.
fn expect_four_lanes(tab: BrowserTab, top: Str) {
  fourth = tab.bounding_box(css("#track-3"))
  expect tab.bounding_box(top).y >= 0.0
  expect fourth.y + fourth.height <= tab.bounding_box(css(".tools")).y
}

// A touch screen has taller buttons.
test "a phone's first screen has the tape and four whole lanes, and every control" {
  tab = open_window(390, 800, has_touch_screen: each(false, true))
  tab.click(each("Jingle", "Single", "Extended"))
  expect_four_lanes(tab, css("h1"))
  expect tab.has_text(css(".intro p"), "Cut one clean copy from the scraps.")
  for control in [
    "Jingle", "Single", "Extended", "Previous song", "Next song", "How to play", "Show the notes",
    "Play tape", "Hint",
  ] {
    expect tab.is_visible(control)
  }
}

test "Fewest and the star outlast Start over and a reload, and leave a phone its four lanes" {
  set_time_limit(120s)
  tab = open_window(390, 800, has_touch_screen: each(false, true))
  expect not tab.has_text(css("#card"), "Fewest") and not has_star(tab)
  helpers.click_times(tab, "Hint", 6)
  expect figures(tab) == ["Splices", "3", "Par", "3", "Best", "3", "Fewest", "3"]
  expect helpers.score_sentence(tab)
    == "It took 3 splices, right on par. It can't be done in fewer. You had 6 hints."
  expect has_star(tab) and not tab.is_visible("Hint")
  tab.click("Start over")
  tab.reload()
  expect figures(tab)[6..] == ["Best", "3", "Fewest", "3"] and has_star(tab)

  // Start over scrolled a little to show its scrap, and the browser keeps that through a reload.
  expect_four_lanes(tab, css(".star"))
}

test "a phone keeps its four lanes with the longest number, a star and the card's longest words" {
  tab = open_window(390, 800, has_touch_screen: each(false, true))
  helpers.load_wordiest_song(tab)
  expect has_star(tab) and helpers.score_sentence(tab).starts_with("It took just 8 splices")
  expect_four_lanes(tab, css("h1"))
}

test "on a phone, the card has room for a finished tape's words and buttons, so the mat stays put" {
  set_time_limit(120s)
  tab = open_window(390, 800, has_touch_screen: each(false, true))
  before = tab.bounding_box(css(".top")).height
  helpers.click_times(tab, "Hint", 6)
  helpers.arrange(tab, "2", slide: 2)
  for _ in 0..5 { tab.press("d") }
  expect tab.has_text(css("#card p"), "2 over par. It can be done in 3. You had 6 hints.")
  expect tab.is_visible("Keep a copy") and tab.bounding_box(css(".top")).height == before
}

test "the star is beside the song's number, clear of it and the arrow, and shifts neither" {
  set_time_limit(120s)
  tab = open_window(390, 800, has_touch_screen: each(false, true))
  tab.resize(each(375, 390, 1280), 800)
  parts = css(".intro .stepper button, .number > :first-child")
  before = tab.bounding_boxes(parts)
  helpers.click_times(tab, "Hint", 6)
  after = tab.bounding_boxes(parts)
  expect after.map(box => (box.x, box.width)) == before.map(box => (box.x, box.width))

  [_, number, next] = after else panic("the number is between two arrows")
  star = tab.bounding_box(css(".star"))
  expect number.x + number.width < star.x and star.x + star.width < next.x
  expect number.y <= star.y and star.y + star.height <= number.y + number.height
}

test "with room for a star, the lengths and the longest number share a line on a narrow phone" {
  tab = open_window(390, 800, has_touch_screen: true)
  tab.resize(375, 800)
  tab.store(:unsent, "shelf", `{"numbers": [["jingle", 999]]}`)
  tab.reload()
  expect tab.is_visible("Song 999")
  expect tab.bounding_box("Next song").y == tab.bounding_box(css(".segmented")).y
}
