import test_tabs { css, open_tab, wait }
import ./helpers { FakeSpeaker, arrange, scrap, span }
import ./speaker { Speaker }

with test_tabs, Speaker = FakeSpeaker {}

test "changing songs stops the sound and wipes the marks" {
  tab = open_tab("/")
  tab.click("Extended")
  tab.click("Play tape")
  wait(1s)
  tab.click("Extended")
  expect tab.count(css(".marks .mark")) == 2
  tab.focus(scrap("5b"))
  tab.click("Compare")
  wait(1s)
  sent = Speaker.play.calls.size
  tab.click("Jingle")
  wait(5s)
  expect Speaker.play.calls.size == sent and tab.count(css(".marks .mark, .playhead")) == 0
}

test "going back a song finds it as it was left" {
  tab = open_tab("/")
  arrange(tab, "3", slide: 1)
  tab.click("Next song")
  tab.click("Previous song")
  expect tab.is_disabled("Previous song") and span(tab, "3") == "beats 5 to 20"
}

test "each length opens at the song that it was left at, even after a reload" {
  tab = open_tab("/")
  for control in ["Next song", "Next song", "Single"] { tab.click(control) }
  expect tab.is_visible("Song 1")
  for control in ["Next song", "Jingle"] { tab.click(control) }
  expect tab.is_visible("Song 3")
  tab.reload()
  tab.click("Single")
  expect tab.is_visible("Song 2")
  tab.click("Extended")
  expect tab.is_visible("Song 1")
}

test "song 999 is the last, and another song after it is the first" {
  tab = open_tab("/")
  tab.store(:unsent, "shelf", `{"numbers": [["jingle", 999]]}`)
  tab.reload()
  expect tab.is_visible("Song 999") and tab.is_disabled("Next song")
  while tab.is_visible("Hint") { tab.click("Hint") }
  tab.click("Another song")
  expect tab.is_visible("Song 1")
}
