import test_tabs { css, open_tab }
import ./helpers { click_times, open_window, scrap, span, stored_shelf, tab_to }

with test_tabs

test "the steppers move the selected scrap a beat at a time" {
  tab = open_tab("/")
  tab.focus(scrap("2"))
  for (button, beats) in [
    ("Slide right", "12 to 19"), ("Trim start right", "13 to 19"), ("Trim end left", "13 to 18"),
    ("Slide left", "12 to 17"), ("Trim start left", "11 to 17"), ("Trim end right", "11 to 18"),
  ] {
    tab.click(button)
    expect tab.texts(css(".chosen > *")) == ["Take 2", "beats {beats}"]
  }

  click_times(tab, "Trim end left", 9)
  expect span(tab, "2") == "beat 11"
}

test "turning a scrap around moves its chatter to the other end, and can be undone and redone" {
  tab = open_tab("/")
  opening_chatter = css(".tape .chatter:first-child")
  tab.click("Turn around")
  expect tab.count(opening_chatter) == 1
  tab.click("Undo")
  expect tab.count(opening_chatter) == 0
  tab.click("Redo")
  expect tab.count(opening_chatter) == 1 and tab.is_disabled("Redo")
}

test "a move that changes nothing isn't a step to undo" {
  tab = open_tab("/")
  tab.click("Slide left")
  expect tab.is_disabled("Undo")
}

test "a scrap's checkbox puts it on the tape and takes it off" {
  tab = open_tab("/")
  tab.click("Take 2 is on the tape")
  expect tab.count(css(".splice")) == 1
  tab.click("Take 2 is on the tape")
  expect tab.count(css(".splice")) == 0
}

test "a tool that's reached by Tab works on the scrap that was chosen" {
  set_time_limit(120s)
  tab = open_window(1280, 800)
  tab.focus(scrap("1"))
  for _ in 0..3 { tab.press("down") }
  tab_to(tab, "Turn around")
  tab.press("enter")
  tab_to(tab, "Slide left")
  for _ in 0..8 { tab.press("enter") }
  expect span(tab, "4") == "beats 4 to 18" and span(tab, "5") == "beats 18 to 30"

  places = stored_shelf(tab).work_on(:jingle, 1).places
  expect places[3].is_on_tape and not places[3].is_backward
  expect places[4].is_backward and not places[4].is_on_tape
}

test "no button moves when a hint's sentence comes or goes" {
  tab = open_window(each(390, 1280), each(800, 1200), level: "Jingle")
  buttons = css(".tools button")
  before = tab.bounding_boxes(buttons)
  tab.click("Hint")
  expect tab.has_text(css(".hint"), "Take 4") and tab.bounding_boxes(buttons) == before
  tab.click("Slide left")
  expect not tab.has_text(css(".hint"), "Take 4") and tab.bounding_boxes(buttons) == before
}
