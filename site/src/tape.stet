// What an arrangement of scraps plays, and whether that's the song. A scrap's lane is its position
// in the list.
import ./scrap { Frame, Place, Scrap }
import ./song { Song }

pub table Verdict | label: Str {
  right           | "right"
  gap             | "blank"
  backward        | "backward"
  chatter         | "chatter"
  wrong           | "wrong notes"
}

pub fn covers(place: Place, at: Int) -> Bool {
  // The claims below use this function, so a slip in it would otherwise change them too.
  claim result == (place.is_on_tape and place.start <= at < place.end)

  place.is_on_tape and place.start <= at < place.end
}

// Scraps overlap like roof tiles, so that trimming the start of one moves the cut.
fn lies_over(upper: Place, lower: Place) -> Bool {
  upper.start > lower.start or (upper.start == lower.start and upper.end < lower.end)
}

// The scrap that starts later is on top, then the shorter, and then the one in the later lane. This
// doesn't use `lies_over`, so that a slip there can't change the rule too.
pub spec fn is_on_top(scraps: [Scrap], top: Int, at: Int) -> Bool {
  0 <= top < scraps.size and covers(scraps[top].place, at) and every lane in 0..scraps.size {
    (upper, lower) = (scraps[top].place, scraps[lane].place)
    if covers(lower, at) {
      if upper.start != lower.start {
        upper.start > lower.start
      } else if upper.end != lower.end {
        upper.end < lower.end
      } else {
        top >= lane
      }
    }
  }
}

pub proof fn only_one_scrap_is_on_top(scraps: [Scrap], one: Int, other: Int, at: Int) {
  claim if is_on_top(scraps, one, at) and is_on_top(scraps, other, at) { one == other }
}

// The lane of the scrap that's heard at this beat.
pub fn lane_at(scraps: [Scrap], at: Int) -> Int? {
  claim (result is none) == not scraps.any(scrap => covers(scrap.place, at))
  claim if result is some(top) { is_on_top(scraps, top, at) }
  claim if result is some(top) {
    every other in scraps {
      if covers(other.place, at) { other.place.start <= scraps[top].place.start }
    }
  }

  var found: Int? = none
  for lane, scrap in scraps {
    if not covers(scrap.place, at) { continue }
    if found is some(top) and lies_over(scraps[top].place, scrap.place) { continue }
    found = lane
  }

  found
}

// Playback, the drawing of the tape and the verdicts all come from this.
pub fn frame_at(scraps: [Scrap], at: Int) -> Frame? {
  // The tape is silent only where no scrap lies, and otherwise plays the scrap that's on top.
  claim (result is none) == not scraps.any(scrap => covers(scrap.place, at))
  claim result is none or any top in 0..scraps.size {
    is_on_top(scraps, top, at) and scraps[top].frame_at(at) == result
  }

  scraps[try lane_at(scraps, at)].frame_at(at)
}

pub fn verdict(song: Song, heard: Frame?, at: Int) -> Verdict {
  // Only the sound counts. Neither the take nor the part of the song that it came from does.
  claim (result == :right)
    == (heard is some(frame)
      and not frame.is_backward
      and not frame.has_chatter
      and song.beats.get(frame.beat) == song.beats.get(at))

  frame = heard else return :gap
  if frame.is_backward { return :backward }
  if frame.has_chatter { return :chatter }
  if song.beats.get(frame.beat) == song.beats.get(at) { :right } else { :wrong }
}

pub fn is_finished(song: Song, scraps: [Scrap]) -> Bool {
  claim result
    == every at in 0..song.beats.size { verdict(song, frame_at(scraps, at), at) == :right }

  for at in 0..song.beats.size {
    if verdict(song, frame_at(scraps, at), at) != :right { return false }
  }

  true
}

// The beats at which one scrap takes over from another.
pub fn splices(scraps: [Scrap], tape_length: Int) -> List<Int> {
  var found = List<Int>()
  for at in 1..tape_length {
    before = lane_at(scraps, at - 1) else continue
    after = lane_at(scraps, at) else continue
    if before != after { found.push(at) }
  }

  found
}

// A scrap is named for its take, with a letter if several scraps are from that take.
pub fn names(scraps: [Scrap]) -> List<Text> {
  numbers = scraps.map(scrap => scrap.recording.take_number)
  List.filled_by(numbers.size, lane => {
    number = numbers[lane]
    letter = Char('a' + u8(numbers[..lane].count(other => other == number)))
    if numbers.count(other => other == number) == 1 { "{number}" } else { "{number}{letter}" }
  })
}
