// Beats 10 to 14 of a song, with chatter on beat 11, lying at beats 2 to 6 of a tape of nine.
const sample = Scrap {
  recording: Recording { take_number: 1, first: 10, chatter: [false, true, false, false, false] },
  place: Place { left: 2, start: 2, end: 7 },
  tape_length: 9,
}

// Shows the sample after some moves. < marks a beat that runs backward, and ! marks chatter.
fn shown(moves: [Move]) -> Text {
  var scrap = sample
  for move in moves { scrap = scrap.after(move) }
  List
    .filled_by(9, at => {
      frame = scrap.frame_at(at) else return "."
      "{if frame.is_backward { "<" } else { "" }}{frame.beat}{if frame.has_chatter { "!" } else { "" }}"
    })
    .join(" ")
}

test "a scrap slides as far as the ends of the tape" {
  expect shown([]) == ". . 10 11! 12 13 14 . ."
  expect shown([:slide(3)]) == ". . . 10 11! 12 13 14 ."
  expect shown([:slide(-5)]) == "10 11! 12 13 14 . . . ."
  expect shown([:slide(99)]) == ". . . . 10 11! 12 13 14"
}

test "trimming leaves at least a beat, and can be taken back" {
  expect shown([:trim_start(4)]) == ". . . . 12 13 14 . ."
  expect shown([:trim_start(99)]) == ". . . . . . 14 . ."
  expect shown([:trim_end(0)]) == ". . 10 . . . . . ."
  expect shown([:trim_start(4), :trim_end(5), :trim_start(0), :trim_end(9)]) == shown([])
}

test "a trimmed end may hang off the tape" {
  expect shown([:trim_start(4), :slide(0), :trim_start(-2)]) == "12 13 14 . . . . . ."
}

test "a trimmed scrap turns around where it lies" {
  expect shown([:trim_end(5), :reverse]) == ". . <12 <11! <10 . . . ."
  expect shown([:trim_end(5), :reverse, :trim_start(0)]) == "<14 <13 <12 <11! <10 . . . ."
}

// The claims about saved work use `fits`, so a slip in it would change them too.
test "a place keeps at least a beat, from within the scrap and within the tape" {
  for (left, start, end) in [(0, 0, 5), (4, 4, 9), (-4, 0, 1), (8, 8, 9)] {
    expect (Place { left, start, end }).fits(5, 9)
  }

  for (left, start, end) in [(-1, -1, 4), (5, 5, 10), (2, 3, 3), (2, 1, 5), (2, 2, 8)] {
    expect not (Place { left, start, end }).fits(5, 9)
  }
}
