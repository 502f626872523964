import ./scrap { Place, Recording }

// A clean scrap that's on a tape of eight beats, and has the song's beats from `first` on.
fn laid(first: Int, start: Int, end: Int) -> Scrap {
  Scrap {
    recording: Recording { take_number: 1, first, chatter: List.filled(end - start, false) },
    place: Place { left: start, start, end, is_on_tape: true },
    tape_length: 8,
  }
}

// The song's beat in the left ear and in the right, for up to six cues. A dot is silence.
fn heard(program: Program, scraps: [Scrap]) -> Text {
  var pairs = List<Text>(), previous: Int? = none
  for _ in 0..6 {
    cue = program.cue_after(scraps, 8, previous) else break
    pairs.push(
      [cue.left, cue.right].map(ear => ear.map(frame => "{frame.beat}") else ".").join("/")
    )
    previous = cue.at
  }

  pairs.join(" ")
}

test "Listen plays just what's kept of a scrap, even one that's covered or off the tape" {
  kept = laid(10, 1, 6).after(:trim_start(2)).after(:trim_end(5))
  expect heard(:alone(0), [kept, laid(20, 3, 8)]) == "11/11 12/12 13/13"
  expect heard(:alone(0), [kept.after(:reverse).after(:lift)]) == "13/13 12/12 11/11"
}

test "Compare skips the beats between two neighbors, and loops" {
  scraps = [laid(10, 0, 3), laid(20, 1, 7), laid(30, 6, 8)]
  expect heard(:compare(1), scraps) == "11/20 12/21 30/25 11/20 12/21 30/25"
}

test "Compare has the top one of the other scraps in the left ear" {
  scraps = [laid(10, 0, 3), laid(20, 0, 3), laid(30, 0, 3), laid(40, 1, 2)]
  expect heard(:compare(1), scraps) == "30/20 40/21 32/22 30/20 40/21 32/22"
}

test "Compare loops the whole of a scrap that overlaps nothing on the tape" {
  scraps = [laid(10, 0, 8).after(:lift), laid(20, 5, 8)]
  expect heard(:compare(1), scraps) == "./20 ./21 ./22 ./20 ./21 ./22"
}
