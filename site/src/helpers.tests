// The page tests use the first jingle, which has 32 beats. Here are its scraps, with beats counted
// from 0, as the code does. The page counts from 1.
//
//   Take  Song beats  Chatter        Starts at
//   1     0..12       10, 11         0, on the tape
//   2     12..20      15, 16         10
//   3     12..28      12, 13, 25, 26 3
//   4     3..18       4, 5           11, backward
//   5     19..32      20, 21         17, backward
//
// Its choruses start at beats 4 and 20, and are alike for six beats.
import json
import test_tabs { BrowserTab, css, open_blank_tab, role }
import ./fewest
import ./puzzle { deal }
import ./scrap { Frame }
import ./shelf { Shelf, Work }
import ./speaker { Speaker }
import ./synth

pub const jingle = deal(:jingle, 1).song

// Opens the page in a window of this size, and clicks a level if one is given. A plain `open_tab`
// is 1280 by 800.
pub fn open_window(
  width: Int,
  height: Int,
  level: Str? = none,
  has_touch_screen: Bool = false,
) -> BrowserTab {
  tab = open_blank_tab()
  if has_touch_screen { tab.add_touch_screen() }
  tab.resize(width, height)
  tab.visit("/")
  if level is some(label) { tab.click(label) }
  tab
}

pub data FakeSpeaker {}

pub FakeSpeaker is Speaker {
  fn reset(self) -> Bool { true }
  fn now(self) -> F64? { none }
  fn play(self, _left: [F32], _right: [F32], _at: F64) {}
}

// Each beat that the speaker was sent, from this call on, starts just as the one before it ends.
pub fn expect_no_gaps(first_call: Int = 0) {
  sent = Speaker.play.calls[first_call..].map(call => call.args)
  for i, beat in sent {
    expect (beat.at - sent[0].at - F64(i * beat.left.size) / 32_000.0).abs() < 0.00001
  }
}

// The samples of one of the jingle's beats.
pub fn sound(beat: Int, is_backward: Bool = false, chatter_of_take: Int? = none) -> List<F32> {
  has_chatter = chatter_of_take is not none
  synth.sound_of(jingle, Frame {
    take_number: chatter_of_take else 1,
    beat,
    is_backward,
    has_chatter,
  })
}

// The first letter of each beat's mark, or a dot if it has none.
pub fn marks(tab: BrowserTab) -> Text {
  var letters = ""
  for beat in 1..=32 {
    mark = css(".marks > :nth-child({beat}) .mark")
    letters.add(
      if tab.count(mark) == 0 {
        "."
      } else {
        tab.name_of(mark).replace("Beat {beat}: ", "").first_bytes(1)
      }
    )
  }

  letters
}

// A scrap goes by its name on the page, such as "3" or "2a".
pub fn scrap(name: Str) -> Text { css(".scrap[aria-label='Take {name}']") }

// The lane that a scrap slides along.
pub fn track_of(name: Str) -> Text { css(".track:has([aria-label='Take {name}'])") }

pub fn beat_width(tab: BrowserTab) -> F64 {
  tab.bounding_box(css(".tape .track")).width / F64(tab.count(css(".marks > div")))
}

// How many pixels into a track a point is. As in hold.stet, `beats` counts from the tape's start,
// so the middle of the page's beat 1 is 0.5.
pub fn x_of(tab: BrowserTab, beats: F64) -> F64 { beats * beat_width(tab) }

// Points `down` pixels below a track's top. Pointing at the track itself would first scroll it into
// view, so this points at the whole page.
pub fn point_along(tab: BrowserTab, track: Str, beats: F64, down: F64 = 20.0) {
  (whole, box) = (tab.bounding_box(css("main")), tab.bounding_box(track))
  tab.point_at(css("main"), box.x + x_of(tab, beats) - whole.x, box.y + down - whole.y)
}

// Presses in a scrap's lane, and moves along it and then out of it, without letting go.
pub fn pull(tab: BrowserTab, name: Str, from: F64, to: F64) {
  point_along(tab, track_of(name), from)
  tab.pointer_down()
  point_along(tab, track_of(name), (from + to) / 2.0)
  point_along(tab, track_of(name), to, down: 90.0)
}

pub fn span(tab: BrowserTab, name: Str) -> Text {
  tab.attribute(scrap(name), "aria-valuetext") else panic("a scrap says where it is")
}

pub fn figures(tab: BrowserTab) -> List<Text> { tab.texts(css("#card dt, #card dd")) }

// What the card says of a finished tape.
pub fn score_sentence(tab: BrowserTab) -> Text {
  tab.texts(css("#card p"))[0].strip_prefix("One clean song! ")
    else panic("the tape isn't finished")
}

pub fn has_star(tab: BrowserTab) -> Bool { tab.is_visible(role(:img, "Tightest cut")) }

pub fn stored_shelf(tab: BrowserTab) -> Shelf {
  json.decode<Shelf>(tab.stored(:unsent, "shelf") else `{}`)
}

// The page hears this as another tab's save. It opens the shelf's song only when it's reloaded.
pub fn store_shelf(tab: BrowserTab, shelf: Shelf) {
  tab.store(:unsent, "shelf", json.encode(shelf))
}

pub fn tab_to(tab: BrowserTab, target: Str) {
  for _ in 0..40 {
    if not tab.is_focused(target) { tab.press("tab") }
  }

  expect tab.is_focused(target)
}

pub fn click_times(tab: BrowserTab, target: Str, times: Int) {
  for _ in 0..times { tab.click(target) }
}

pub fn arrange(tab: BrowserTab, name: Str, turn: Bool = false, slide: Int = 0, trim: Int = 0) {
  tab.focus(scrap(name))
  if turn { tab.click("Turn around") }
  click_times(tab, if slide < 0 { "Slide left" } else { "Slide right" }, slide.abs())
  click_times(tab, "Trim start right", trim)
}

// This cuts at beats 6, 14 and 22, none of which the page's own answer does.
pub fn finish(tab: BrowserTab) {
  arrange(tab, "4", turn: true, slide: -8, trim: 3)
  arrange(tab, "3", slide: 9, trim: 2)
  arrange(tab, "5", turn: true, slide: 2, trim: 3)
}

// This has the longest number, a star, and the card's longest words.
pub fn load_wordiest_song(tab: BrowserTab) {
  dealt = deal(:extended, 999)
  places = fewest.tightest_tape(dealt.song, dealt.scraps).map(scrap => scrap.place)
  var saved = Shelf { level: :extended }
  saved.numbers[:extended] = 999
  saved.works[(:extended, 999)] = Work { places, hints_used: 100, best: 8 }
  store_shelf(tab, saved)
  tab.reload()
}

// How far a scrap is inside each edge of the part of the mat that shows. The take names are on its
// left, and the tools are below it.
pub data Clearance { left: F64, right: F64, above: F64, below: F64 }

pub fn clearance(tab: BrowserTab, target: Str) -> Clearance {
  box = tab.bounding_box(target)
  names = tab.bounding_box(css(".tape .margin"))
  bench = tab.bounding_box(css(".bench"))
  Clearance {
    left: box.x - (names.x + names.width),
    right: bench.x + bench.width - (box.x + box.width),
    above: box.y,
    below: tab.bounding_box(css(".tools")).y - (box.y + box.height),
  }
}

pub fn is_in_sight(tab: BrowserTab, target: Str) -> Bool {
  room = clearance(tab, target)
  [room.left, room.right, room.above, room.below].all(pixels => pixels >= 0.0)
}

// Where the mat's corner is in the window, which changes when the mat or the page scrolls.
pub fn view_of(tab: BrowserTab) -> (F64, F64) {
  mat = tab.bounding_box(css(".mat"))
  (mat.x, mat.y)
}

// Scrolls the mat and the page as far as they go: to the top left for -1, or the bottom right
// for 1.
pub fn scroll_away(tab: BrowserTab, direction: F64) {
  tab.scroll_by(css(".tape .margin"), 2000.0 * direction, 0.0)
  tab.scroll_by(css(".chosen"), 0.0, 2000.0 * direction)
}

// Whether something is wholly in the window, which is 800 high, with nothing over its middle.
pub fn shows_on_screen(tab: BrowserTab, target: Str) -> Bool {
  box = tab.bounding_box(target)
  if box.y < 0.0 or box.y + box.height > 800.0 { return false }
  before = view_of(tab)
  tab.point_at(target, box.width / 2.0, box.height / 2.0)
  view_of(tab) == before
}
