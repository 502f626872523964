import random
import ./level { Level }
import ./puzzle { deal }
import ./scrap { Place }
import ./shelf { last_song }
import ./small_songs { beats_changed, lanes_changed, small_song, splices_in }

// This counts beats from 1, and includes the last, as a hint's sentence does.
fn beats(first: Int, last: Int) -> Stretch { Stretch { start: first - 1, end: last } }

fn first_stretch(level: Level, number: Int) -> Stretch? {
  dealt = deal(level, number)
  stretch_to_recut(dealt.song, dealt.answer)
}

expect first_stretch(:single, 1) == beats(28, 39)
expect first_stretch(:single, 2) == beats(29, 32)
expect first_stretch(:extended, 1) == beats(12, 14)

// Beats 55 to 58 tie with these.
expect first_stretch(:extended, 2) == beats(22, 25)

// These are already down to Fewest.
expect first_stretch(:jingle, 1) is none and first_stretch(:single, 4) is none

test "an unfinished tape has no stretch to recut" {
  dealt = deal(:single, 1)
  expect stretch_to_recut(dealt.song, dealt.scraps) is none
}

test "the stretch is the one that trying every arrangement of a small song finds" {
  set_time_limit(120s)
  var rng = random.new(each(0..120))
  small = small_song(edit rng)
  for scraps in rng.sample(small.tapes, min(small.tapes.size, 20)) {
    found = stretch_to_recut(small.song, scraps)
    expect found.map(it => (it.start, it.end)) == small.stretch_to_recut(scraps)
  }
}

test "a small song's recut saves the most splices, and then changes the fewest scraps" {
  set_time_limit(120s)
  var rng = random.new(each(0..120))
  small = small_song(edit rng)
  for scraps in rng.sample(small.tapes, min(small.tapes.size, 20)) {
    // The whole tape leaves more to choose from than the shortest stretch does.
    for stretch in [stretch_to_recut(small.song, scraps) else continue, beats(1, 6)] {
      found = recut(small.song, scraps, stretch)
      costs = small.recuts(scraps, stretch.start, stretch.end)
        .map(other => (splices_in(other), lanes_changed(scraps, other).size))
      expect (splices_in(found), lanes_changed(scraps, found).size) == costs.min()
    }
  }
}

fn expect_recuts_reach_fewest(song: Song, take scraps: List<Scrap>) {
  while stretch_to_recut(song, scraps) is some(stretch) {
    after = recut(song, scraps, stretch)
    expect tape.is_finished(song, after) and splices_in(after) < splices_in(scraps)

    // If the beat at either end hadn't changed, a shorter stretch would have done.
    changed = beats_changed(scraps, after)
    expect changed.first() == stretch.start and changed.last() == stretch.end - 1
    for lane in lanes_changed(scraps, after) {
      var spared = copy after
      spared[lane] = scraps[lane]
      expect not beats_changed(after, spared).is_empty()
    }

    scraps = after
  }

  expect splices_in(scraps) == fewest.fewest_splices(song, scraps)
}

test "recuts lead from every song's own answer to Fewest" {
  set_time_limit(120s)
  dealt = deal(each(Level.jingle, Level.single, Level.extended), each(1..=last_song))
  expect_recuts_reach_fewest(dealt.song, dealt.answer)
}

// Makes a few thousand changes at random, and keeps each one that leaves the tape finished.
fn wandered(song: Song, take scraps: List<Scrap>, edit rng: random.Rng) -> List<Scrap> {
  right = right_pieces(song, scraps)
  for _ in 0..2000 {
    at = rng.below(song.beats.size)
    piece = right[at][rng.below(right[at].size)]
    scrap = scraps[piece.lane]
    place = Place {
      left: piece.left,
      start: rng.between(max(piece.left, 0), at),
      end: rng.between(at + 1, min(piece.left + scrap.size(), song.beats.size)),
      is_backward: rng.chance(0.1),
      is_on_tape: rng.chance(0.9),
    }

    scraps[piece.lane] = Scrap { ..scrap, place }
    if not tape.is_finished(song, scraps) { scraps[piece.lane] = scrap }
  }

  scraps
}

test "recuts lead to Fewest from an untidy tape, with scraps overlapping, hidden or in another chorus" {
  set_time_limit(120s)
  number = each(1..=100)
  dealt = deal(each(Level.jingle, Level.single, Level.extended), number)
  var rng = random.new(number)
  expect_recuts_reach_fewest(dealt.song, wandered(dealt.song, dealt.answer, edit rng))
}
