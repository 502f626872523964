import codec
import sha256 { Sha256 }
import ./scrap { Recording }
import ./shelf { last_song }

// A test that calls this runs once for every puzzle that the page offers.
fn each_puzzle() -> Puzzle {
  deal(each(Level.jingle, Level.single, Level.extended), each(1..=last_song))
}

fn clean_beats(recording: Recording) -> List<Int> {
  List
    .filled_by(recording.chatter.size, i => recording.first + i)
    .filter(beat => not recording.chatter[beat - recording.first])
}

test "each level has its length, its scraps and its par" {
  number = each(1..=last_song)
  sizes = Level.all.map(level => {
    puzzle = deal(level, number)
    (puzzle.song.beats.size, puzzle.scraps.size, puzzle.par())
  })

  expect sizes == [(32, 5, 3), (48, 7, 6), (64, 10, 9)]
}

test "there are five takes, all talked over, and none has a beat twice" {
  recordings = each_puzzle().scraps.map(scrap => scrap.recording)
  expect Set.of(recordings.map(recording => recording.take_number)) == Set.of([1, 2, 3, 4, 5])
  expect recordings.all(recording => recording.chatter.has(true))
  for i in 1..recordings.size {
    (before, after) = (recordings[i - 1], recordings[i])
    expect before.take_number < after.take_number
      or before.first + before.chatter.size <= after.first
  }
}

test "only the opening starts in its place, and some scraps run backward" {
  scraps = each_puzzle().scraps
  expect scraps[0].recording.first == 0
  expect scraps[0].place == Place { left: 0, start: 0, end: scraps[0].size(), is_on_tape: true }
  expect scraps[1..].all(
    scrap => not scrap.place.is_on_tape and scrap.place.left != scrap.recording.first
  )
  expect scraps.count(scrap => scrap.place.is_backward) >= 2
}

test "the scraps at each splice share three clean beats to match by ear" {
  puzzle = each_puzzle()
  for at in tape.splices(puzzle.answer, puzzle.song.beats.size) {
    sides = [at - 1, at].map(beat => {
      lane = tape.lane_at(puzzle.answer, beat) else panic("the answer has a gap")
      clean_beats(puzzle.answer[lane].recording)
    })

    expect sides[0].count(beat => sides[1].has(beat)) >= 3
  }
}

test "some scrap fits a wrong place for four beats, and then doesn't" {
  puzzle = each_puzzle()
  var has_false_fit = false
  for dealt in puzzle.scraps {
    forward = if dealt.place.is_backward { dealt.after(:reverse) } else { dealt }
    for start in 0..=dealt.tape_length - dealt.size() {
      moved = forward.after(:slide(start))
      verdicts = List.filled_by(
        moved.size(),
        i => tape.verdict(puzzle.song, moved.frame_at(start + i), start + i),
      )
      if verdicts.count(it => it == :right) >= 4 and verdicts.has(:wrong) { has_false_fit = true }
    }
  }

  expect has_false_fit
}

test "the player's own moves can reach the answer" {
  puzzle = each_puzzle()
  for lane, goal in puzzle.answer {
    var scrap = puzzle.scraps[lane]
    if scrap.place.is_backward { scrap = scrap.after(:reverse) }
    if goal.place.is_on_tape { scrap = scrap.after(:lay) }
    scrap = scrap.after(:slide(goal.place.left))
    expect scrap.after(:trim_start(goal.place.start)).after(:trim_end(goal.place.end)) == goal
  }
}

// All that a player could notice about a puzzle, written so that renaming a field doesn't change
// it.
fn described(puzzle: Puzzle) -> Text {
  var text = "{puzzle.song.title}, {puzzle.song.band}, {puzzle.song.tempo}\n"
  for beat in puzzle.song.beats {
    for note in beat.notes {
      text.add("{note.instrument.name} {note.pitch} {note.start} {note.end},")
    }

    text.add("\n")
  }

  for scrap in puzzle.scraps + puzzle.answer {
    Recording { take_number, first, chatter } = scrap.recording
    Place { left, start, end, is_backward, is_on_tape } = scrap.place
    text.add("{take_number} {first} {chatter.map(is_talk => "{is_talk}").join(",")} ")
    text.add("{left} {start} {end} {is_backward} {is_on_tape} {scrap.tape_length}\n")
  }

  text
}

// Saved work has only a level, a number and the scraps' places. So if this fails, people's work and
// best scores would land on other songs. Don't change a digest without moving or retiring those.
test "every level and number deals the puzzle that it always has" {
  set_time_limit(120s)
  (level, digest) = each(
    (Level.jingle, "7ffe7b20eeaf73739aea6b04755040fe"),
    (Level.single, "625dce06337e3c0f519db4adfbd2c5f6"),
    (Level.extended, "ab0b7c9a46518e4db0e29a91bfae3029"),
  )
  var hash = Sha256()
  for number in 1..=999 { hash.add(described(deal(level, number))) }
  expect codec.hex(hash.digest()[..16]) == digest
}

// The claims about scraps hold for any tape, and don't say that the song has a beat for each frame.
test "every scrap is a part of its song, and lies on a tape of that length" {
  puzzle = each_puzzle()
  for scrap in puzzle.scraps {
    expect scrap.tape_length == puzzle.song.beats.size
    expect 0 <= scrap.recording.first <= puzzle.song.beats.size - scrap.size()
  }
}

// A verdict compares lists of notes, so it would refuse the right notes in another order.
test "two beats that have the same notes have them in the same order" {
  set_time_limit(120s)
  beats = each_puzzle().song.beats
  unordered = beats.map(
    beat => beat.notes.sorted_by(note => (Int(note.instrument), note.pitch, note.start, note.end))
  )
  expect Set.of(unordered).size == Set.of(beats).size
}
