import test_tabs { css, open_tab, wait }
import ./helpers { FakeSpeaker, arrange, click_times, figures, finish, open_window }
import ./speaker { Speaker }

with test_tabs, Speaker = FakeSpeaker {}

test "only the beats that are right are counted" {
  tab = open_tab("/")
  tab.click("Play from beat 9")
  wait(5s)
  expect tab.texts(css("dd"))[0] == "2 of 32"
}

test "a finished tape can be spoiled, and finished again with more splices" {
  tab = open_tab("/")
  finish(tab)
  arrange(tab, "2", slide: 1)
  expect not tab.is_visible("One clean song!")

  // In its own place, take 2 plays two beats, and take 3 covers its chatter.
  tab.click("Slide right")
  expect tab.has_text(css("#card p"), "It took 4 splices, which is 1 over par.")
}

test "a finished tape has no count of beats heard right, until it's started over" {
  tab = open_tab("/")
  click_times(tab, "Hint", 6)
  tab.reload()
  expect tab.is_visible("One clean song!")
  expect figures(tab) == ["Splices", "3", "Par", "3", "Best", "3", "Fewest", "3"]
  tab.click("Start over")
  expect figures(tab)
    == ["Heard right", "0 of 32", "Splices", "0", "Par", "3", "Best", "3", "Fewest", "3"]
}

test "the card's five figures share one line, however wide the window is" {
  set_time_limit(120s)
  tab = open_tab("/")
  tab.store(:unsent, "shelf", `{"level": "extended", "works": [[["extended", 1], {"best": 12}]]}`)
  tab.reload()
  tab.click("Play tape")
  wait(6s)
  expect tab.texts(css("dd")) == ["11 of 64", "0", "9", "12", "6"]
  for width in [390, 600, 601, 960, 961, 1199, 1200] {
    tab.resize(width, 800)
    boxes = tab.bounding_boxes(css("#card dl > div"))
    expect boxes[4].y == boxes[0].y and not tab.overflows_horizontally(css("#card dl"))
  }
}

test "on a phone, the card has room for a finished tape's words and buttons, so the mat stays put" {
  set_time_limit(120s)
  tab = open_window(390, 800, has_touch_screen: each(false, true))
  before = tab.bounding_box(css(".top")).height
  helpers.click_times(tab, "Hint", 6)
  helpers.arrange(tab, "2", slide: 2)
  for _ in 0..5 { tab.press("d") }
  expect tab.has_text(css("#card p"), "2 over par. It can be done in 3. You had 6 hints.")
  expect tab.is_visible("Keep a copy") and tab.bounding_box(css(".top")).height == before
}
