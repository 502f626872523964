// The buttons that are pressed over and over have to stay under the finger.
import test_tabs { BrowserTab, css, open_blank_tab }
import ./helpers { FakeSpeaker, click_times, span, stored_shelf }
import ./speaker { Speaker }

with test_tabs, Speaker = FakeSpeaker {}

fn open_window(width: Int, height: Int, has_touch_screen: Bool) -> BrowserTab {
  tab = open_blank_tab()
  if has_touch_screen { tab.add_touch_screen() }
  tab.resize(width, height)
  tab.visit("/")
  tab
}

// Presses the point of the window where the target's middle is at first, whatever comes to be
// there.
fn press_one_spot(tab: BrowserTab, target: Str, times: Int, is_by_touch: Bool) {
  box = tab.bounding_box(target)
  for _ in 0..times {
    whole = tab.bounding_box(css("main"))
    (x, y) = (box.x + box.width / 2.0 - whole.x, box.y + box.height / 2.0 - whole.y)
    if is_by_touch {
      tab.finger_down(css("main"), x, y)
      tab.finger_up()
    } else {
      tab.point_at(css("main"), x, y)
      tab.pointer_down()
      tab.pointer_up()
    }
  }
}

test "on the narrowest phone, ten taps on Slide right slide a scrap ten beats" {
  set_time_limit(120s)
  tab = open_window(320, 568, true)
  press_one_spot(tab, "Slide right", 10, true)
  expect span(tab, 1) == "beats 11 to 22"
  expect not stored_shelf(tab).work_on(:jingle, 1).places[0].is_backward
}

test "taps on Next song go on past Song 10 and Song 100" {
  set_time_limit(120s)
  tab = open_window(360, 800, true)
  before = tab.bounding_box("Next song")
  press_one_spot(tab, "Next song", 12, true)
  expect tab.is_visible("Song 13") and tab.bounding_box("Next song") == before
  press_one_spot(tab, "Next song", 92, true)
  expect tab.is_visible("Song 105")
}

test "clicks on Undo and Redo go on as the Hint button comes and goes" {
  set_time_limit(120s)
  tab = open_window(1024, 768, false)
  click_times(tab, "Hint", 6)
  press_one_spot(tab, "Undo", 3, false)
  expect span(tab, 3) == "beats 13 to 28" and not tab.is_checked("Take 5 is on the tape")
  press_one_spot(tab, "Redo", 3, false)
  expect tab.is_visible("One clean song!")
}
