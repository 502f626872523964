// The hints on a finished tape, as the player meets them.
import test_tabs { BrowserTab, css, open_tab, wait }
import ./helpers {
  FakeSpeaker, arrange, beat_width, clearance, click_times, expect_no_gaps, figures, has_star,
  is_in_sight, open_window, score_sentence, scroll_away, shows_on_screen, span, store_shelf,
  stored_shelf, view_of,
}
import ./level { Level }
import ./puzzle { deal }
import ./scrap { Scrap }
import ./shelf { Shelf, Work }
import ./small_songs { lanes_changed }
import ./speaker { Speaker }
import ./tape
import ./fewest
import ./synth

with test_tabs, Speaker = FakeSpeaker {}

// Takes a hint, and gives its sentence.
fn ask(tab: BrowserTab) -> Text {
  tab.click("Hint")
  tab.texts(css(".hint"))[0]
}

fn highlighted(tab: BrowserTab) -> Text? {
  if tab.count(css(".stretch")) == 0 { return none }
  tab.name_of(css(".stretch")).replace(": marked for a recut", "")
}

fn saved_scraps(tab: BrowserTab) -> List<Scrap> {
  shelf = stored_shelf(tab)
  number = shelf.number_at(shelf.level)
  shelf.work_on(shelf.level, number).restore(deal(shelf.level, number).scraps)
}

fn takes_changed(before: [Scrap], after: [Scrap]) -> List<Text> {
  lanes_changed(before, after).map(lane => tape.names(before)[lane])
}

test "one hint highlights a stretch and the next recuts it, as a single step for Undo and Redo" {
  set_time_limit(120s)
  tab = open_window(1280, 800, level: "Single")
  click_times(tab, "Hint", 10)
  at_par = saved_scraps(tab)
  expect highlighted(tab) is none
  expect ask(tab) == "Beats 28 to 39 can be cut with fewer splices."
  expect highlighted(tab) == "Beats 28 to 39" and saved_scraps(tab) == at_par and not has_star(tab)

  expect ask(tab) == "Beats 28 to 39 are recut, saving 1 splice."
  tighter = saved_scraps(tab)
  heard =
    List.filled_by(8, i => tape.names(tighter)[tape.lane_at(tighter, 29 + i) else panic("no gaps")])
  expect heard == ["4", "4", "4", "4", "1b", "1b", "1b", "1b"]
  expect score_sentence(tab)
    == "It took just 5 splices, which is 1 under par. It can't be done in fewer. You had 12 hints."
  expect has_star(tab) and highlighted(tab) is none and not tab.is_visible("Hint")

  tab.click("Undo")
  expect saved_scraps(tab) == at_par and has_star(tab) and highlighted(tab) is none
  expect figures(tab) == ["Splices", "6", "Par", "6", "Best", "5", "Fewest", "5"]
  expect not tab.has_text(css(".hint"), "recut")
  expect ask(tab) == "Beats 28 to 39 can be cut with fewer splices." and saved_scraps(tab) == at_par

  // Highlighting added no step, so the recut is still there to redo.
  tab.click("Redo")
  expect saved_scraps(tab) == tighter and highlighted(tab) is none
}

test "on a phone, hints lead to Fewest, show each stretch, and leave the selection and the song" {
  set_time_limit(120s)
  tab = open_window(390, 800, level: "Extended")
  click_times(tab, "Hint", 14)
  tab.click("Keep a copy")
  var changes = List<List<Text>>()
  for (beats, splices) in [("12 to 14", "8"), ("17 to 20", "7"), ("42 to 52", "6")] {
    before = saved_scraps(tab)
    expect ask(tab) == "Beats {beats} can be cut with fewer splices."
    expect is_in_sight(tab, css(".stretch")) and shows_on_screen(tab, css(".hint"))
    expect shows_on_screen(tab, "Hint") and tab.texts(css(".chosen b")) == ["Take 4b"]
    showing_stretch = view_of(tab)

    expect ask(tab) == "Beats {beats} are recut, saving 1 splice." and figures(tab)[1] == splices
    expect view_of(tab) == showing_stretch and shows_on_screen(tab, css(".hint"))
    expect tab.texts(css(".chosen b")) == ["Take 4b"]
    changes.push(takes_changed(before, saved_scraps(tab)))
  }

  expect changes[0] == ["3a", "5a"] and not tab.is_visible("Hint")

  // These are takes 2a and 3b.
  for lane in [2, 5] {
    (was, now) = (deal(:extended, 1).scraps[lane].place, saved_scraps(tab)[lane].place)
    expect was.is_backward and not now.is_backward and now.is_on_tape
  }

  expect changes[2].has("2a") and changes[2].has("3b")
  tab.click("Keep a copy")
  wait(100ms)
  [at_nine, at_six] = tab.downloads() else panic("there should be two files")
  expect at_nine.name == at_six.name and at_nine.body == at_six.body
}

fn open_second(level: Str) -> BrowserTab {
  tab = open_window(1280, 800, level: level)
  tab.click("Next song")
  tab
}

fn press_until(tab: BrowserTab, name: Str, key: Str, beats: Str) {
  tab.focus(helpers.scrap(name))
  for _ in 0..8 {
    if not span(tab, name).contains(beats) { tab.press(key) }
  }

  expect span(tab, name).contains(beats)
}

test "the highlight stays while the player tries things, until they finish in fewer splices" {
  set_time_limit(120s)
  tab = open_second("Single")
  click_times(tab, "Hint", 11)
  expect highlighted(tab) == "Beats 29 to 32" and tab.has_text(css(".hint"), "29 to 32")
  tab.click("Stop")
  tab.click("Play tape")
  tab.click("Stop")
  expect not tab.has_text(css(".hint"), "29 to 32")
  press_until(tab, "5", "s", "beats 35 to 39")
  press_until(tab, "1b", "a", "beats 31 to")
  expect not tab.is_visible("One clean song!") and highlighted(tab) == "Beats 29 to 32"
  press_until(tab, "3", "f", "to 30")
  expect score_sentence(tab).starts_with("It took just 5 splices") and has_star(tab)
  expect highlighted(tab) is none
}

test "a single beat is highlighted and recut, and only the scrap in the way changes" {
  set_time_limit(120s)
  tab = open_tab("/")
  click_times(tab, "Hint", 6)
  arrange(tab, "2", slide: 2)
  expect span(tab, "2") == "beats 13 to 20"
  press_until(tab, "2", "d", "beat 13")
  expect score_sentence(tab)
    == "It took 5 splices, which is 2 over par. It can be done in 3. You had 6 hints."
  before = saved_scraps(tab)
  expect ask(tab) == "Beat 13 can be cut with fewer splices."
  expect ask(tab) == "Beat 13 is recut, saving 2 splices."
  expect takes_changed(before, saved_scraps(tab)) == ["2"]
}

test "the earlier of two stretches comes first, and a reload forgets the highlight" {
  set_time_limit(120s)
  tab = open_second("Extended")
  click_times(tab, "Hint", 15)
  expect highlighted(tab) == "Beats 22 to 25"
  tab.reload()
  expect highlighted(tab) is none
  expect ask(tab) == "Beats 22 to 25 can be cut with fewer splices."
  expect ask(tab) == "Beats 22 to 25 are recut, saving 1 splice." and figures(tab)[1] == "8"
  expect ask(tab) == "Beats 55 to 58 can be cut with fewer splices."
}

// Saves song 1 of a level with these scraps, as another tab would.
fn save(tab: BrowserTab, level: Level, scraps: [Scrap]) {
  var work = Work {}
  work.record(scraps.map(it => it.place), tape.score(deal(level, 1).song, scraps))
  var shelf = Shelf { level }
  shelf.works[(level, 1)] = work
  store_shelf(tab, shelf)
}

fn open_at_par(level: Level, width: Int = 1280, height: Int = 800) -> BrowserTab {
  tab = open_window(width, height, level: level.label)
  save(tab, level, deal(level, 1).answer)
  tab
}

test "Start over and opening another song take the highlight away, and it doesn't come back" {
  tab = open_at_par(:single)
  tab.click("Hint")
  expect highlighted(tab) == "Beats 28 to 39"
  for control in each(
    ["Start over", "Undo"],
    ["Next song", "Previous song"],
    ["Jingle", "Single"],
  ) {
    tab.click(control)
    expect highlighted(tab) is none
  }

  expect ask(tab) == "Beats 28 to 39 can be cut with fewer splices."
}

test "another tab takes the highlight away only by finishing in fewer splices" {
  tab = open_at_par(:single)
  tab.click("Hint")
  dealt = deal(:single, 1)
  save(tab, :single, dealt.scraps)
  expect highlighted(tab) == "Beats 28 to 39" and not tab.has_text(css(".hint"), "Beats")
  save(tab, :single, fewest.tightest_tape(dealt.song, dealt.scraps))
  expect highlighted(tab) is none and has_star(tab)
}

test "the highlight outlasts the hints that mend a spoiled tape, and its next hint recuts it" {
  tab = open_at_par(:single)
  tab.click("Hint")
  tab.click("Take 1a is on the tape")
  expect not tab.is_visible("One clean song!")
  tab.click("Hint")
  expect tab.is_visible("One clean song!") and highlighted(tab) == "Beats 28 to 39"
  expect ask(tab) == "Beats 28 to 39 are recut, saving 1 splice."
}

test "a hint highlights another stretch in place of the old one, and Undo can then beat that" {
  set_time_limit(120s)
  tab = open_at_par(:single)
  tab.click("Hint")

  // Another tab trims the spare scrap to a single beat, which is right, and beside a splice.
  dealt = deal(:single, 1)
  spare = dealt.answer.find_where(it => not it.place.is_on_tape) else panic("a Single has a spare")
  var untidy = copy dealt.answer
  untidy[spare] = untidy[spare].after(:trim_end(0))
  save(tab, :single, untidy)
  tab.click("Take {tape.names(untidy)[spare]} is on the tape")
  expect figures(tab)[1] == "7" and highlighted(tab) == "Beats 28 to 39"
  tab.click("Hint")
  expect highlighted(tab) == "Beat {untidy[spare].place.end}"
  tab.click("Undo")
  expect figures(tab)[1] == "6" and highlighted(tab) is none
}

test "a tape that's playing goes on with the new cut, whose beats are ticked as they're heard" {
  set_time_limit(120s)
  tab = open_at_par(:single)
  dealt = deal(:single, 1)
  tab.click("Play tape")
  wait(30s)
  expect tab.count(css(".marks .right")) == 48
  tab.click("Hint")
  expect tab.is_visible("Play tape") and tab.count(css(".marks .right")) == 48

  tab.click("Play from beat 25")
  tab.click("Hint")
  expect tab.count(css(".marks .right")) == 36
    and tab.count(css(".marks > :nth-child(28) .mark")) == 0
  wait(30s)
  expect tab.count(css(".marks .right")) == 48 and Speaker.reset.calls.size == 2
  sent = Speaker.play.calls[48..].map(call => call.args)
  expect sent.size == 24
  for i, beat in sent {
    expect beat.left == synth.sound_of(dealt.song, tape.frame_at(dealt.answer, 24 + i))
  }

  expect_no_gaps(first_call: 48)
}

test "neither hint starts the sound, nor stops Compare" {
  tab = open_at_par(:single)
  is_comparing = each(false, true)
  if is_comparing { tab.click("Compare") }
  click_times(tab, "Hint", 2)
  wait(1s)
  expect has_star(tab)
    and tab.is_visible("Play tape")
    and Speaker.reset.calls.size == Int(is_comparing)
  expect tab.attribute("Compare", "aria-pressed") == "{is_comparing}"
}

// Where Single 1's beats 28 to 39 are, whether they're highlighted or not.
fn room_around_stretch(tab: BrowserTab) -> helpers.Clearance {
  room = clearance(tab, css(".tape .track"))
  beat = beat_width(tab)
  helpers.Clearance { ..room, left: room.left + 27.0 * beat, right: room.right + 9.0 * beat }
}

test "each hint moves the view just enough to show the stretch, or its start if it's too wide" {
  set_time_limit(120s)
  (width, direction) = each((260, -1.0), (260, 1.0), (200, -1.0), (200, 1.0))
  tab = open_at_par(:single, width: width, height: 420)
  for _ in 0..2 {
    scroll_away(tab, direction)
    tab.press_in("Hint", "enter")
    room = room_around_stretch(tab)
    expect (room.left + room.right < 0.0) == (width == 200)
    expect 0.0 <= (if width == 260 and direction < 0.0 { room.right } else { room.left }) < 1.0

    // The highlight reaches 23 pixels above the tape, and 8 below.
    expect 0.0 <= (if direction < 0.0 { room.below - 8.0 } else { room.above - 23.0 }) < 1.0
  }
}

test "the highlight spans its beats, under the splices and clear of the beats' marks" {
  tab = open_at_par(:single, width: each(390, 1280))
  tab.click("Play from beat 29")
  wait(1s)
  tab.click("Hint")
  (highlight, room) = (clearance(tab, css(".stretch")), room_around_stretch(tab))
  expect (highlight.left - room.left).abs() < 0.1 and (highlight.right - room.right).abs() < 0.1
  expect clearance(tab, css(".stretch svg")).above == room.above - 23.0
  expect highlight.below == room.below - 8.0
  box = tab.bounding_box(css(".stretch"))
  expect box.y + box.height <= tab.bounding_box(css(".marks > :nth-child(29) svg")).y
  expect tab.count(css(".stretch ~ .splice")) == 6
}

test "a hint that highlights a stretch during a drag puts the held scrap back" {
  tab = open_at_par(:single)
  before = span(tab, "1a")
  tab.point_at(helpers.scrap("1a"), 50.0, 15.0)
  tab.pointer_down()
  tab.point_at(helpers.scrap("1a"), 120.0, 15.0)
  expect span(tab, "1a") != before
  tab.press_in("Hint", "enter")
  tab.pointer_up()
  expect span(tab, "1a") == before
    and highlighted(tab) == "Beats 28 to 39"
    and tab.is_disabled("Undo")
}
