import ./level { Level }
import ./puzzle { deal }
import ./scrap { Move }

test "two hints for each scrap finish any tape, however muddled" (
  level: Level,
  number: u16,
  moves: List<(u8, Move)>,
) {
  dealt = deal(level, number)
  var scraps = copy dealt.scraps
  for (choice, move) in moves {
    lane = Int(choice) % scraps.size
    scraps[lane] = scraps[lane].after(:lay).after(move)
  }

  for _ in 0..2 * scraps.size {
    hint = next_hint(dealt, scraps) else break
    scraps[hint.lane] = Scrap { ..scraps[hint.lane], place: hint.place }
  }

  expect tape.is_finished(dealt.song, scraps) and next_hint(dealt, scraps) is none
}
