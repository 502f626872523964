// What fits on a phone's screen.
import test_tabs { BrowserTab, css }
import ./helpers { figures, has_star, open_window }

with test_tabs

test "the longest song fits a phone, where only the mat scrolls sideways" {
  tab = open_window(360, 740, level: "Extended", has_touch_screen: true)
  expect not tab.overflows_horizontally(css("html")) and tab.overflows_horizontally(css(".bench"))
}

// Everything shows, from `top` down to the fourth lane.
fn expect_four_lanes(tab: BrowserTab, top: Str) {
  fourth = tab.bounding_box(css("#track-3"))
  expect tab.bounding_box(top).y >= 0.0
  expect fourth.y + fourth.height <= tab.bounding_box(css(".tools")).y
}

// A touch screen has taller buttons.
test "a phone's first screen has the tape and four whole lanes, and every control" {
  tab = open_window(390, 800, has_touch_screen: each(false, true))
  tab.click(each("Jingle", "Single", "Extended"))
  expect_four_lanes(tab, css("h1"))
  expect tab.has_text(css(".intro p"), "Cut one clean copy from the scraps.")
  for control in [
    "Jingle", "Single", "Extended", "Previous song", "Next song", "How to play", "Show the notes",
    "Play tape", "Hint",
  ] {
    expect tab.is_visible(control)
  }
}

test "Fewest and the star outlast Start over and a reload, and leave a phone its four lanes" {
  set_time_limit(120s)
  tab = open_window(390, 800, has_touch_screen: each(false, true))
  expect not tab.has_text(css("#card"), "Fewest") and not has_star(tab)
  helpers.click_times(tab, "Hint", 6)
  expect figures(tab) == ["Splices", "3", "Par", "3", "Best", "3", "Fewest", "3"]
  expect helpers.score_sentence(tab)
    == "It took 3 splices, right on par. It can't be done in fewer. You had 6 hints."
  expect has_star(tab) and not tab.is_visible("Hint")
  tab.click("Start over")
  tab.reload()
  expect figures(tab)[6..] == ["Best", "3", "Fewest", "3"] and has_star(tab)

  // Start over scrolled a little to show its scrap, and the browser keeps that through a reload.
  expect_four_lanes(tab, css(".star"))
}

test "a phone keeps its four lanes with the longest number, a star and the card's longest words" {
  tab = open_window(390, 800, has_touch_screen: each(false, true))
  helpers.load_wordiest_song(tab)
  expect has_star(tab) and helpers.score_sentence(tab).starts_with("It took just 8 splices")
  expect_four_lanes(tab, css("h1"))
}
