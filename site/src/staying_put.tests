// The buttons that are pressed over and over have to stay under the finger.
import test_tabs { BoundingBox, BrowserTab, css }
import ./helpers { FakeSpeaker, click_times, load_wordiest_song, open_window, span, stored_shelf }
import ./speaker { Speaker }

with test_tabs, Speaker = FakeSpeaker {}

// Presses the point of the window where the target's middle is at first, whatever comes to be
// there.
fn press_one_spot(tab: BrowserTab, target: Str, times: Int, is_by_touch: Bool) {
  box = tab.bounding_box(target)
  for _ in 0..times {
    whole = tab.bounding_box(css("main"))
    (x, y) = (box.x + box.width / 2.0 - whole.x, box.y + box.height / 2.0 - whole.y)
    if is_by_touch {
      tab.finger_down(css("main"), x, y)
      tab.finger_up()
    } else {
      tab.point_at(css("main"), x, y)
      tab.pointer_down()
      tab.pointer_up()
    }
  }
}

test "on the narrowest phone, ten taps on Slide right slide a scrap ten beats" {
  set_time_limit(120s)
  tab = open_window(320, 568, has_touch_screen: true)
  press_one_spot(tab, "Slide right", 10, true)
  expect span(tab, "1") == "beats 11 to 22"
  expect not stored_shelf(tab).work_on(:jingle, 1).places[0].is_backward
}

test "taps on Next song go on past Song 10 and Song 100" {
  set_time_limit(120s)
  tab = open_window(360, 800, has_touch_screen: true)
  press_one_spot(tab, "Next song", 12, true)
  expect tab.is_visible("Song 13")
  press_one_spot(tab, "Next song", 92, true)
  expect tab.is_visible("Song 105")
}

test "clicks on Undo and Redo go on as the Hint button comes and goes" {
  set_time_limit(120s)
  tab = open_window(1024, 768)
  click_times(tab, "Hint", 6)
  press_one_spot(tab, "Undo", 3, false)
  expect span(tab, "3") == "beats 13 to 28" and not tab.is_checked("Take 5 is on the tape")
  press_one_spot(tab, "Redo", 3, false)
  expect tab.is_visible("One clean song!")
}

// These include each side of every width at which the styles change.
const widths: List<Int> = [
  320, 330, 344, 360, 375, 390, 430, 520, 600, 601, 700, 760, 761, 860, 960, 961, 990, 1024, 1060,
  1140, 1199, 1200, 1280, 1440,
]

const tools = ".tools button:not(.ask)"

fn buttons_at(tab: BrowserTab, width: Int, height: Int) -> List<BoundingBox> {
  tab.resize(width, height)
  tab.scroll_by(css(".chosen"), 0.0, -2000.0)
  tab.bounding_boxes(css(".intro .stepper button, {tools}"))
}

fn expect_buttons_at(tab: BrowserTab, height: Int, expected: [List<BoundingBox>]) {
  for i, width in widths {
    expect (width, buttons_at(tab, width, height)) == (width, expected[i])
  }
}

// In a low window the tools stick to the bottom, and in a tall one the whole page shows.
test "in any window, the tools and the song's arrows stay put whatever the page has to say" {
  set_time_limit(120s)
  height = each(568, 1500)
  tab = open_window(320, height, has_touch_screen: each(false, true))
  load_wordiest_song(tab)
  at_first = widths.map(width => buttons_at(tab, width, height))

  // Hint comes back, and gives a sentence and a scrap with a long span.
  tab.click("Start over")
  click_times(tab, "Hint", 5)
  expect tab.texts(css(".chosen small"))[0].size == "beats 10 to 21".size
  expect_buttons_at(tab, height, at_first)

  // The number and the card's words are now at their shortest.
  click_times(tab, "Undo", 6)
  tab.click("Another song")
  expect tab.is_visible("Song 1")
  expect_buttons_at(tab, height, at_first)
}

// A tool scrolls the page to show its scrap, and the card if it finishes the tape.
test "the tools stay put however far the page is scrolled" {
  set_time_limit(120s)
  tab = open_window(each(320, 760, 761, 1280), 568)
  at_top = tab.bounding_boxes(css(tools))
  tab.scroll_by(css(".chosen"), 0.0, 2000.0)
  expect tab.bounding_box(css("h1")).y < 0.0
  for i, box in tab.bounding_boxes(css(tools)) {
    // The page scrolls by whole pixels.
    expect box.x == at_top[i].x and (box.y - at_top[i].y).abs() < 1.0
  }
}
