// When a song has a star and shows its Fewest, and where the star goes.
import json
import test_tabs { TabStorageArea, css, open_tab }
import ./helpers { FakeSpeaker, click_times, figures, has_star, open_window, score_sentence }
import ./puzzle
import ./shelf { Shelf, Work }
import ./speaker { Speaker }

with test_tabs, Speaker = FakeSpeaker {}

test "Fewest is secret until a song has a Best, and there's a star only once Best is down to it" {
  set_time_limit(120s)
  tab = open_window(1280, 800, level: "Single")
  click_times(tab, "Hint", 9)
  expect not tab.has_text(css("#card"), "Fewest") and not has_star(tab)
  tab.click("Hint")
  expect figures(tab) == ["Splices", "6", "Par", "6", "Best", "6", "Fewest", "5"]
  expect score_sentence(tab)
    == "It took 6 splices, right on par. It can be done in 5. You had 10 hints."
  expect not has_star(tab)

  tab.click("Jingle")
  expect figures(tab) == ["Heard right", "0 of 32", "Splices", "0", "Par", "3"]
  click_times(tab, "Hint", 6)
  expect has_star(tab)
  tab.click("Next song")
  expect not tab.has_text(css("#card"), "Fewest") and not has_star(tab)
}

test "a song that was finished at Fewest before there were stars has one" {
  answer = puzzle.deal(:single, 4).answer
  var saved = Shelf { level: :single }
  saved.numbers[:single] = 4
  saved.works[(:single, 4)] = Work { places: answer.map(it => it.place), best: 6 }
  tab = open_tab("/")
  tab.store(each(TabStorageArea.local, TabStorageArea.unsent), "shelf", json.encode(saved))
  tab.reload()
  expect helpers.figures(tab) == ["Splices", "6", "Par", "6", "Best", "6", "Fewest", "6"]
  expect helpers.has_star(tab) and not tab.is_visible("Hint")
}

test "the star is beside the song's number, clear of it and the arrow, and shifts neither" {
  set_time_limit(120s)
  tab = open_window(390, 800, has_touch_screen: each(false, true))
  tab.resize(each(375, 390, 1280), 800)
  parts = css(".intro .stepper button, .number > :first-child")
  before = tab.bounding_boxes(parts)
  helpers.click_times(tab, "Hint", 6)
  after = tab.bounding_boxes(parts)
  expect after.map(box => (box.x, box.width)) == before.map(box => (box.x, box.width))

  [_, number, next] = after else panic("the number is between two arrows")
  star = tab.bounding_box(css(".star"))
  expect number.x + number.width < star.x and star.x + star.width < next.x
  expect number.y <= star.y and star.y + star.height <= number.y + number.height
}

test "with room for a star, the lengths and the longest number share a line on a narrow phone" {
  tab = open_window(390, 800, has_touch_screen: true)
  tab.resize(375, 800)
  tab.store(:unsent, "shelf", `{"numbers": [["jingle", 999]]}`)
  tab.reload()
  expect tab.is_visible("Song 999")
  expect tab.bounding_box("Next song").y == tab.bounding_box(css(".segmented")).y
}
