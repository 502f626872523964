import test_tabs { BrowserTab, css, open_tab, wait }
import ./helpers { FakeSpeaker, arrange }
import ./speaker { Speaker }

with test_tabs, Speaker = FakeSpeaker {}

fn says(tab: BrowserTab, words: Str) -> Bool { tab.has_text(css("#card p"), words) }

fn play_three_bars(tab: BrowserTab) {
  tab.click("Play tape")
  wait(7s)
  tab.click("Stop")
}

test "the advice follows what's been done and heard" {
  set_time_limit(120s)
  tab = open_tab("/")
  expect says(tab, "Play take 1, which has the opening.")
  arrange(tab, "4", slide: -1)
  expect says(tab, "blank at beat 26.")
  play_three_bars(tab)
  expect says(tab, "Take 4 is running backward.")
  tab.click("Turn around")
  play_three_bars(tab)
  expect says(tab, "Take 4 has the wrong notes at beat 11.")
  tab.click("Compare")
  expect says(tab, "Take 4 is in your right ear")
  arrange(tab, "4", slide: -7)
  play_three_bars(tab)
  expect says(tab, "talks over beat 5. Drag an end of take 4")
  arrange(tab, "4", trim: 3)
  arrange(tab, "3", slide: 13)
  expect says(tab, "Every beat is covered.")
}
