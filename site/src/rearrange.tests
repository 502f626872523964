// recut.tests compares this module with a slow model, whose songs seldom have the case below.
import ./plan { tightest_plans }
import ./scrap { Place, Recording }

test "a splice comes a beat early, if that keeps a scrap on top of one that starts with it" {
  recording = Recording { take_number: 1, first: 0, chatter: List.filled(4, false) }
  scraps = List.filled_by(3, lane => {
    place = Place { left: 0, start: 0, end: 3, is_on_tape: lane == 2 }
    Scrap { recording, place, tape_length: 4 }
  })

  (first, second) = (Piece { lane: 0, left: 0 }, Piece { lane: 1, left: 0 })
  choices: List<List<Piece>> = [[first], [first], [first, second], [second]]
  arranged = with_fewest_changes(scraps, tightest_plans(choices), choices)
  expect arranged.map(scrap => scrap.place.span())
    == ["beats 1 to 2", "beats 3 to 4", "beats 1 to 3"]
  expect arranged[2] == scraps[2]
}
