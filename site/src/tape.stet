// What an arrangement of scraps plays, and whether that's the song. A scrap's lane is its position
// in the list.
import ./scrap { Frame, Place, Scrap }
import ./song { Song }

pub table Verdict | label: Str {
  right           | "right"
  gap             | "blank"
  backward        | "backward"
  chatter         | "chatter"
  wrong           | "wrong notes"
}

fn covers(place: Place, at: Int) -> Bool { place.is_on_tape and place.start <= at < place.end }

// Scraps overlap like roof tiles, so that trimming the start of one moves the cut.
fn lies_over(upper: Place, lower: Place) -> Bool {
  upper.start > lower.start or (upper.start == lower.start and upper.end < lower.end)
}

// The claims don't use `covers` or `lies_over`, so that a slip in those can't change the rules too.
pub spec fn lies_at(place: Place, at: Int) -> Bool {
  place.is_on_tape and place.start <= at < place.end
}

// The scrap that starts later is on top, then the shorter, and then the one in the later lane.
pub spec fn is_above(scraps: [Scrap], top: Int, lane: Int) -> Bool {
  require 0 <= top < scraps.size and 0 <= lane < scraps.size

  (upper, lower) = (scraps[top].place, scraps[lane].place)
  if upper.start != lower.start { return upper.start > lower.start }
  if upper.end != lower.end { return upper.end < lower.end }
  top > lane
}

pub spec fn is_on_top(scraps: [Scrap], top: Int, at: Int) -> Bool {
  0 <= top < scraps.size and lies_at(scraps[top].place, at) and every lane in 0..scraps.size {
    if lane != top and lies_at(scraps[lane].place, at) { is_above(scraps, top, lane) }
  }
}

pub proof fn only_one_scrap_is_on_top(scraps: [Scrap], one: Int, other: Int, at: Int) {
  claim if is_on_top(scraps, one, at) and is_on_top(scraps, other, at) { one == other }
}

// The lane of the scrap that's heard at this beat.
pub fn lane_at(scraps: [Scrap], at: Int) -> Int? {
  claim (result is none) == not scraps.any(scrap => lies_at(scrap.place, at))
  claim if result is some(top) { is_on_top(scraps, top, at) }

  var found: Int? = none
  for lane, scrap in scraps {
    if not covers(scrap.place, at) { continue }
    if found is some(top) and lies_over(scraps[top].place, scrap.place) { continue }
    found = lane
  }

  found
}

// Playback, the drawing of the tape and the verdicts all come from this.
pub fn frame_at(scraps: [Scrap], at: Int) -> Frame? {
  // The tape is silent only where no scrap lies, and otherwise plays the scrap that's on top.
  claim (result is none) == not scraps.any(scrap => lies_at(scrap.place, at))
  claim result is none or any top in 0..scraps.size {
    is_on_top(scraps, top, at) and scraps[top].frame_at(at) == result
  }

  scraps[try lane_at(scraps, at)].frame_at(at)
}

pub fn verdict(song: Song, heard: Frame?, at: Int) -> Verdict {
  // Only the sound counts. Neither the take nor the part of the song that it came from does.
  claim (result == :right)
    == (heard is some(frame)
      and not frame.is_backward
      and not frame.has_chatter
      and song.beats.get(frame.beat) == song.beats.get(at))

  frame = heard else return :gap
  if frame.is_backward { return :backward }
  if frame.has_chatter { return :chatter }
  if song.beats.get(frame.beat) == song.beats.get(at) { :right } else { :wrong }
}

pub fn is_finished(song: Song, scraps: [Scrap]) -> Bool {
  claim result
    == every at in 0..song.beats.size { verdict(song, frame_at(scraps, at), at) == :right }

  for at in 0..song.beats.size {
    if verdict(song, frame_at(scraps, at), at) != :right { return false }
  }

  true
}

// Only a tape that's the song, at every beat, can be kept as a file.
pub type CleanTape { pub readonly song: Song, scraps: List<Scrap> }
  claim is_finished(@song, @scraps)

pub fn as_clean(song: Song, scraps: [Scrap]) -> CleanTape? {
  claim (result is not none) == is_finished(song, scraps)
  claim if result is some(clean) { clean.song == song and clean.scraps == scraps }

  if is_finished(song, scraps) { CleanTape { song, scraps } } else { none }
}

pub fn CleanTape.frames(self) -> List<Frame?> {
  claim result.size == @song.beats.size
  claim every at, frame in result { verdict(@song, frame, at) == :right }

  List.filled_by(@song.beats.size, at => frame_at(@scraps, at))
}

// One scrap is heard just before this beat, and another at it. So the edge of a gap isn't a splice.
pub spec fn is_splice(scraps: [Scrap], at: Int) -> Bool {
  any before in 0..scraps.size {
    any after in 0..scraps.size {
      before != after and is_on_top(scraps, before, at - 1) and is_on_top(scraps, after, at)
    }
  }
}

pub spec fn splice_count(scraps: [Scrap], tape_length: Int) -> Int {
  range_list(1, tape_length).count(at => is_splice(scraps, at))
}

// The beats at which one scrap takes over from another.
pub fn splices(scraps: [Scrap], tape_length: Int) -> List<Int> {
  claim result == range_list(1, tape_length).filter(at => is_splice(scraps, at))

  var found = List<Int>()
  for at in 1..tape_length {
    before = lane_at(scraps, at - 1) else continue
    after = lane_at(scraps, at) else continue
    if before != after { found.push(at) }
  }

  found
}

// Nobody gets a cut for free. Where no splice is counted, the sound runs straight on in one take.
pub proof fn every_jump_is_a_splice(scraps: [Scrap], tape_length: Int, at: Int) {
  require 0 < at < tape_length and not splices(scraps, tape_length).has(at)
  claim if frame_at(scraps, at - 1) is some(before) and frame_at(scraps, at) is some(after) {
    after.take_number == before.take_number
      and after.is_backward == before.is_backward
      and after.beat - before.beat == if before.is_backward { -1 } else { 1 }
  }

  prove range_list(1, tape_length)[at - 1] == at
}

// Only a finished tape has a score, which is its number of splices.
pub fn score(song: Song, scraps: [Scrap]) -> Size? {
  claim (result is not none) == is_finished(song, scraps)
  claim if result is some(count) { count == splice_count(scraps, song.beats.size) }

  if is_finished(song, scraps) { splices(scraps, song.beats.size).size } else { none }
}

// A scrap is named for its take, with a letter if several scraps are from that take.
pub fn names(scraps: [Scrap]) -> List<Text> {
  numbers = scraps.map(scrap => scrap.recording.take_number)
  List.filled_by(numbers.size, lane => {
    number = numbers[lane]
    letter = Char('a' + u8(numbers[..lane].count(other => other == number)))
    if numbers.count(other => other == number) == 1 { "{number}" } else { "{number}{letter}" }
  })
}
