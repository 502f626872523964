// What to try next. It goes only by what the player can see or has heard, and gives nothing away.
import ./program { Program }
import ./scrap { Scrap }
import ./tape { Verdict }

pub fn advice(scraps: [Scrap], marks: [Verdict?], playing: Program?) -> Text {
  if playing is some(:compare(lane)) {
    return "Take {tape.names(scraps)[lane]} is in your right ear, and the tape under it in your left. Slide it until they sound as one."
  }

  if marks.find(:backward) is some(at) {
    return "Take {name_at(scraps, at)} is running backward. Select it, and turn it around."
  }

  if marks.find(:wrong) is some(at) {
    return "Take {name_at(scraps, at)} has the wrong notes at beat {at + 1}. Mind the choruses: they begin alike, but end differently."
  }

  if scraps.count(scrap => scrap.place.is_on_tape) <= 1 {
    return "Play take {tape.names(scraps)[0]}, which has the opening. Then listen for a scrap that shares its last few notes, and drag that into line."
  }

  if marks.find(:chatter) is some(at) {
    return "The announcer talks over beat {at + 1}. Drag an end of take {name_at(scraps, at)} to trim him off, or cover him with a clean scrap."
  }

  for at in 0..marks.size {
    if tape.lane_at(scraps, at) is none {
      return "The tape is blank at beat {at + 1}. Find the scrap that carries on, or play the tape to check what you have."
    }
  }

  "Every beat is covered. Play the tape to hear what's still wrong."
}

fn name_at(scraps: [Scrap], at: Int) -> Text {
  tape.names(scraps)[tape.lane_at(scraps, at) else panic("blank tape has no marks")]
}
