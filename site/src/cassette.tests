import test_tabs { css, open_tab, wait }
import ./helpers { FakeSpeaker, jingle }
import ./speaker { Speaker }

with test_tabs, Speaker = FakeSpeaker {}

test "the cassette runs while the tape plays, and the announcer shows only while he's heard" {
  tab = open_tab("/")
  expect tab.texts(css(".cassette .title")) == [jingle.title]
  expect tab.count(css(".running")) == 0
  tab.click("Play from beat 9")
  for patter_count in [0, 0, 1, 1, 0] {
    wait(500ms)
    expect tab.count(css(".running")) == 1 and tab.count(css(".patter")) == patter_count
  }
}

test "halfway through the song, the spools are the same size" {
  tab = open_tab("/")
  tab.click("Play from beat 17")
  wait(200ms)
  expect tab.count(css(`.spool[r="47"]`)) == 2
}
