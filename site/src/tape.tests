import ./scrap { Recording }
import ./song { Beat, Note }

// Two choruses, which share their first three beats.
const tune = Song {
  title: "",
  band: "",
  tempo: 120,
  beats: [60, 62, 64, 65, 60, 62, 64, 67].map(pitch => Beat {
    notes: [Note { instrument: :bell, pitch, start: 0, end: 4 }],
  }),
}

// A scrap that's on the tape. `beats` has a character for each beat, where ! is chatter.
fn laid(first: Int, beats: Str, start: Int) -> Scrap {
  Scrap {
    recording: Recording {
      take_number: 1 + start % 5,
      first,
      chatter: beats.bytes.map(sign => sign == '!'),
    },
    place: Place { left: start, start, end: start + beats.size, is_on_tape: true },
    tape_length: 8,
  }
}

fn lanes(scraps: [Scrap]) -> Text {
  List.filled_by(8, at => lane_at(scraps, at).map(lane => "{lane}") else ".").join("")
}

fn verdicts(scraps: [Scrap]) -> Text {
  List.filled_by(8, at => "{verdict(tune, frame_at(scraps, at), at).name.first_bytes(1)}").join("")
}

test "the scrap that starts later is on top, whichever lane it's in" {
  expect lanes([laid(0, "-----", 0), laid(3, "----", 3)]) == "0001111."
  expect lanes([laid(3, "----", 3), laid(0, "-----", 0)]) == "1110000."
}

test "of two that start together, the shorter is on top, and then the lower lane" {
  expect lanes([laid(0, "--", 0), laid(0, "----", 0)]) == "0011...."
  expect lanes([laid(0, "--", 0), laid(0, "--", 0)]) == "11......"
}

test "a scrap that's off the tape is silent" {
  expect lanes([laid(0, "--------", 0).after(:lift)]) == "........"
  expect not is_finished(tune, [])
}

test "a patch over some chatter takes two splices" {
  spoiled = laid(0, "---!!---", 0)
  expect verdicts([spoiled]) == "rrrccrrr"
  patched = [spoiled, laid(3, "--", 3)]
  expect is_finished(tune, patched)
  expect splices(patched, 8) == [3, 5]
}

test "a gap isn't a splice" {
  expect splices([laid(0, "--", 0), laid(3, "--", 3)], 8).is_empty()
}

test "the other chorus is accepted for as long as its notes are right" {
  expect verdicts([laid(4, "----", 0), laid(0, "----", 4)]) == "rrrwrrrw"
  expect is_finished(tune, [laid(4, "----", 0), laid(3, "-----", 3)])
}

test "a beat that's in the right place but backward is refused" {
  expect verdicts([laid(0, "---", 0).after(:reverse)]) == "bbbggggg"
}

test "scraps from the same take are told apart by a letter" {
  expect names([laid(0, "-", 0), laid(5, "-", 5), laid(1, "-", 1)]) == ["1a", "1b", "2"]
}
