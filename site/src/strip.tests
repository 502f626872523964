// How the scraps are drawn.
import test_tabs { css, open_tab }
import ./helpers { jingle }

with test_tabs

test "the notes show only when they're asked for, and the choice is remembered" {
  tab = open_tab("/")
  expect not tab.is_visible(css(".tape .melody"))
  tab.click("Show the notes")
  tab.reload()
  expect tab.is_visible(css(".tape .melody"))
}

test "a scrap is drawn from the beats that it has, in the order that they'd play" {
  tab = open_tab("/")
  helpers.arrange(tab, "4", trim: 12)
  frames = [5, 4, 3].map(beat => some(Frame {
    take_number: 4,
    beat,
    is_backward: true,
    has_chatter: beat > 3,
  }))

  expect tab.attribute(css("#scrap-3 .melody"), "d") == sketch.melody(jingle, frames)
  expect tab.attribute(css("#scrap-3 .waveform"), "d") == sketch.waveform(jingle, frames)
}

test "what's trimmed off is still drawn, as it was" {
  tab = open_tab("/")
  whole = tab.attribute(css("#scrap-3 .waveform"), "d")
  helpers.arrange(tab, "4", trim: 3)
  expect tab.attribute(css("#track-3 .offcuts .waveform"), "d") == whole
}

test "the beats that another scrap covers are shaded" {
  tab = open_tab("/")
  helpers.arrange(tab, "2", slide: -1)
  expect tab.count(css("#scrap-0 .covered")) == 3 and tab.count(css(".covered")) == 3
}
