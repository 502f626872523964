import random
import ./level { Level }
import ./puzzle { deal }
import ./scrap { Move }
import ./shelf { last_song }
import ./small_songs { small_song, splices_in }

fn fewest_in(level: Level, number: Int) -> Int {
  dealt = deal(level, number)
  fewest_splices(dealt.song, dealt.scraps)
}

expect fewest_in(:single, 10) == 4 and fewest_in(:extended, 56) == 5

// The owner supplied these figures, so they don't come from the code that they check. Each row has
// how many songs' Fewest is 3, 4 and so on to 9.
test "each level has as many songs at each Fewest as it should" {
  set_time_limit(120s)
  (level, songs) = each(
    (Level.jingle, [999, 0, 0, 0, 0, 0, 0]),
    (Level.single, [0, 253, 508, 238, 0, 0, 0]),
    (Level.extended, [0, 0, 6, 85, 272, 419, 217]),
  )
  found = List.filled_by(last_song, i => fewest_in(level, i + 1))
  expect List.filled_by(7, i => found.count(fewest => fewest == i + 3)) == songs
}

test "the player's own moves can reach the tightest tape of every song" {
  set_time_limit(120s)
  dealt = deal(each(Level.jingle, Level.single, Level.extended), each(1..=last_song))
  for lane, goal in tightest_tape(dealt.song, dealt.scraps) {
    var scrap = dealt.scraps[lane]
    if scrap.place.is_backward != goal.place.is_backward { scrap = scrap.after(:reverse) }

    // It's trimmed before it slides, since what's cut off may hang over an end of the tape.
    offset = scrap.place.left - goal.place.left
    for move in [
      Move.trim_start(goal.place.start + offset),
      Move.trim_end(goal.place.end + offset),
      Move.slide(goal.place.start),
      if goal.place.is_on_tape { Move.lay } else { Move.lift },
    ] {
      scrap = scrap.after(move)
    }

    expect scrap == goal
  }
}

test "Fewest is the least that any arrangement of a small song's scraps takes" {
  set_time_limit(120s)
  var rng = random.new(each(0..40))
  small = small_song(edit rng)
  scraps = rng.choice(small.tapes) else return
  expect fewest_splices(small.song, scraps) == small.tapes.map(other => splices_in(other)).min()
}
