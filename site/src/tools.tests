import test_tabs { css, open_tab }
import ./helpers { click_times, scrap, span }

with test_tabs

test "the steppers move the selected scrap a beat at a time" {
  tab = open_tab("/")
  tab.focus(scrap(2))
  for (button, beats) in [
    ("Slide right", "12 to 19"), ("Trim start right", "13 to 19"), ("Trim end left", "13 to 18"),
    ("Slide left", "12 to 17"), ("Trim start left", "11 to 17"), ("Trim end right", "11 to 18"),
  ] {
    tab.click(button)
    expect tab.texts(css(".chosen > *")) == ["Take 2", "beats {beats}"]
  }

  click_times(tab, "Trim end left", 9)
  expect span(tab, 2) == "beat 11"
}

test "turning a scrap around moves its chatter to the other end, and can be undone and redone" {
  tab = open_tab("/")
  opening_chatter = css(".tape .chatter:first-child")
  tab.click("Turn around")
  expect tab.count(opening_chatter) == 1
  tab.click("Undo")
  expect tab.count(opening_chatter) == 0
  tab.click("Redo")
  expect tab.count(opening_chatter) == 1 and tab.is_disabled("Redo")
}

test "a move that changes nothing isn't a step to undo" {
  tab = open_tab("/")
  tab.click("Slide left")
  expect tab.is_disabled("Undo")
}

test "a scrap's checkbox puts it on the tape and takes it off" {
  tab = open_tab("/")
  tab.click("Take 2 is on the tape")
  expect tab.count(css(".splice")) == 1
  tab.click("Take 2 is on the tape")
  expect tab.count(css(".splice")) == 0
}
