// The page tests use the first jingle, which has 32 beats. Here are its scraps, with beats counted
// from 0, as the code does. The page counts from 1.
//
//   Take  Song beats  Chatter        Starts at
//   1     0..12       10, 11         0, on the tape
//   2     12..20      15, 16         10
//   3     12..28      12, 13, 25, 26 3
//   4     3..18       4, 5           11, backward
//   5     19..32      20, 21         17, backward
//
// Its choruses start at beats 4 and 20, and are alike for six beats.
import test_tabs { BrowserTab, css }

pub fn scrap(take_number: Int) -> Text { css("#scrap-{take_number - 1}") }

pub fn span(tab: BrowserTab, take_number: Int) -> Text {
  tab.attribute(scrap(take_number), "aria-valuetext") else panic("a scrap says where it is")
}

pub fn click_times(tab: BrowserTab, target: Str, times: Int) {
  for _ in 0..times { tab.click(target) }
}
