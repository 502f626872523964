// Keep a copy. test/offline.mjs and slow/keep-a-copy.mjs have the cases that need a real browser.
import test_tabs { BrowserTab, open_tab, wait }
import ./helpers { FakeSpeaker, click_times, finish, jingle, sound, span }
import ./speaker { Speaker }

with test_tabs, Speaker = FakeSpeaker {}

fn expect_copy_of_song(tab: BrowserTab) {
  wait(100ms)
  [file] = tab.downloads() else panic("there should be one file")
  expect file.name == "{jingle.title}.wav"
  expect file.body
    == wav.encode(List.filled_by(32, beat => beat).flat_map(beat => sound(beat)), 32_000)
}

test "the copy is a WAV file of the song" {
  tab = open_tab("/")
  finish(tab)
  tab.click("Keep a copy")
  expect_copy_of_song(tab)
}

test "the copy is the song that was finished at the press, whatever is done next" {
  set_time_limit(120s)
  tab = open_tab("/")
  click_times(tab, "Hint", 6)
  tab.click("Keep a copy")
  expect tab.downloads().is_empty()
  tab.click(each("Start over", "Another song", "Extended"))
  expect_copy_of_song(tab)
}

test "a copy that's kept in the middle of a drag is still the clean song" {
  set_time_limit(120s)
  tab = open_tab("/")
  click_times(tab, "Hint", 6)
  tab.point_at(helpers.scrap("3"), 100.0, 20.0)
  tab.pointer_down()
  tab.point_at(helpers.scrap("3"), 200.0, 20.0)
  expect span(tab, "3") == "beats 20 to 26"
  tab.press_in("Keep a copy", "enter")
  expect_copy_of_song(tab)
}

test "a second press before the first file has arrived gives a second file" {
  set_time_limit(120s)
  tab = open_tab("/")
  click_times(tab, "Hint", 6)
  click_times(tab, "Keep a copy", 2)
  expect tab.downloads().is_empty()
  wait(200ms)
  [first, second] = tab.downloads() else panic("there should be two files")
  expect first.name == "Midnight Heart.wav" and first.body.size == 1_087_468 and second == first
}
