import random
import ./level { Level }
import ./puzzle { deal }
import ./small_songs { small_song }

// People count beats from 1, as the ticket's cases do.
fn beats(first: Int, last: Int) -> Stretch { Stretch { start: first - 1, end: last } }

fn first_stretch(level: Level, number: Int) -> Stretch? {
  dealt = deal(level, number)
  stretch_to_recut(dealt.song, dealt.answer)
}

expect first_stretch(:single, 1) == beats(28, 39)
expect first_stretch(:single, 2) == beats(29, 32)
expect first_stretch(:extended, 1) == beats(12, 14)

// Beats 55 to 58 tie with these.
expect first_stretch(:extended, 2) == beats(22, 25)

// These are already down to Fewest.
expect first_stretch(:jingle, 1) is none and first_stretch(:single, 4) is none

test "an unfinished tape has no stretch to recut" {
  dealt = deal(:single, 1)
  expect stretch_to_recut(dealt.song, dealt.scraps) is none
}

test "the stretch is the one that trying every arrangement of a small song finds" {
  set_time_limit(120s)
  var rng = random.new(each(0..120))
  small = small_song(edit rng)
  for scraps in rng.sample(small.tapes, min(small.tapes.size, 20)) {
    found = stretch_to_recut(small.song, scraps)
    expect found.map(it => (it.start, it.end)) == small.stretch_to_recut(scraps)
  }
}
