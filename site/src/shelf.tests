import test_tabs { TabStorageArea, css, open_blank_tab, open_tab }
import ./helpers { FakeSpeaker, arrange, finish, scrap, span }
import ./speaker { Speaker }

with test_tabs, Speaker = FakeSpeaker {}

test "each song keeps its own work, through a reload" {
  tab = open_tab("/")
  arrange(tab, "3", slide: 9, trim: 2)
  tab.click("Extended")
  tab.click("Next song")
  expect tab.is_disabled("Undo")
  tab.reload()
  expect tab.is_visible("Song 2") and tab.texts(css("dd")) == ["0 of 64", "0", "9"]
  tab.focus(scrap("5b"))
  tab.click("Jingle")
  expect tab.is_visible("Song 1") and span(tab, "3") == "beats 15 to 28"
}

test "starting over keeps the best score and the hints, and can be undone" {
  tab = open_tab("/")
  tab.click("Hint")
  tab.click("Undo")
  finish(tab)
  arrange(tab, "2", slide: 2)
  expect tab.texts(css("dd")) == ["4", "3", "3", "3"]
  tab.click("Start over")
  expect tab.texts(css("dd"))[1..] == ["0", "3", "3", "3"] and span(tab, "3") == "beats 4 to 19"
  tab.click("Undo")
  tab.reload()
  expect tab.has_text(css("#card p"), "You had 1 hint.") and tab.is_visible("Play tape")
  tab.click("Another song")
  expect tab.is_visible("Song 2") and tab.count(css("dd")) == 3
}

test "two tabs share their work, and Undo in one can't erase the other's" {
  first = open_tab("/")
  second = open_tab("/")
  arrange(first, "3", slide: 1)
  arrange(second, "2", slide: 1)
  expect span(first, "2") == "beats 12 to 19" and span(second, "3") == "beats 5 to 20"
  expect first.is_disabled("Undo")

  arrange(first, "3", slide: 1)
  second.click("Single")
  second.click("Hint")
  expect first.count(css(".scrap")) == 5 and first.is_enabled("Undo")
}

test "after a move in another tab, the keys still move the scrap that has the focus" {
  first = open_tab("/")
  first.focus(scrap("3"))
  arrange(open_tab("/"), "2", slide: 1)
  first.press("right")
  expect span(first, "3") == "beats 5 to 20" and span(first, "1") == "beats 1 to 12"
}

test "saved work that makes no sense is ignored" {
  too_long = Place { left: 0, start: 0, end: 30 }
  var saved = Shelf {}
  saved.works[(:jingle, 1)] = Work { places: List.filled(each(2, 5), too_long) }
  tab = open_tab("/")
  area = each(TabStorageArea.local, TabStorageArea.unsent)
  tab.store(area, "shelf", each(json.encode(saved), "nonsense"))
  tab.reload()
  expect span(tab, "1") == "beats 1 to 12"
}

test "the game goes on when there's no room to save it" {
  tab = open_tab("/")
  tab.set_storage_full(true)
  finish(tab)
  expect tab.is_visible("One clean song!")
  tab.click("Another song")
  expect tab.is_visible("Song 2")
  tab.click("Previous song")
  expect tab.is_visible("One clean song!")
}

// The first release saved this in :local, with Single 2 and Extended 3 finished.
const first_release_shelf: [u8] = embed "golden/shelf.json"

test "tapes that were finished in the first release are still the same finished songs" {
  tab = open_blank_tab()
  tab.store(:local, "shelf", first_release_shelf.utf8())
  tab.visit("/")
  expect tab.is_visible("Song 3") and tab.texts(css(".cassette .title")) == ["Last Bus Heart"]
  expect tab.has_text(
    css("#card p"),
    "It took 9 splices, right on par. It can be done in 7. You had 14 hints.",
  )
  tab.click("Single")
  expect tab.is_visible("Song 2") and tab.texts(css(".cassette .title")) == ["Neon Getaway"]
  expect tab.has_text(
    css("#card p"),
    "It took 6 splices, right on par. It can be done in 5. You had 10 hints.",
  )
  expect tab.texts(css("dd")) == ["6", "6", "6", "5"]
}

test "new work is saved along with the first release's, whose shelf is left for a rollback" {
  tab = open_blank_tab()
  tab.store(:local, "shelf", first_release_shelf.utf8())
  tab.visit("/")
  tab.click("Slide right")
  moved = span(tab, "1a")
  tab.reload()
  expect span(tab, "1a") == moved and not tab.is_visible("One clean song!")
  tab.click("Single")
  expect tab.is_visible("One clean song!")
  expect tab.stored(:local, "shelf") == first_release_shelf.utf8()
}
