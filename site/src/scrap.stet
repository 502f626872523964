// A scrap of tape, and the things that can be done to one. Every position is a whole beat.
import json { Json }

pub const take_count = 5

// What's on a scrap: a stretch of one take, which begins at the song's beat `first`. `chatter` has
// an entry for each of its beats, which is true where the announcer talks.
pub data Recording { take_number: Int, first: Int, chatter: List<Bool> }

// How a scrap lies, in beats along the tape. Untrimmed, it would begin at `left`, and what's been
// kept of it runs from `start` up to `end`.
pub data Place is Json {
  left: Int,
  start: Int,
  end: Int,
  is_backward: Bool = false,
  is_on_tape: Bool = false,
}

// One beat of a scrap, as it passes the playback head. `beat` is where it was in the song.
pub data Frame { take_number: Int, beat: Int, is_backward: Bool, has_chatter: Bool }

// A slide says where the scrap should start. A move that would go too far goes as far as it can.
pub type Move = slide(Int) | trim_start(Int) | trim_end(Int) | reverse | lay | lift

pub data Scrap { recording: Recording, place: Place, tape_length: Int }
  where place.fits(recording.chatter.size, tape_length)

// At least one beat is kept, and what's kept is part of the scrap and within the tape.
pub fn Place.fits(self, size: Int, tape_length: Int) -> Bool {
  0 <= @start < @end <= tape_length and @end - size <= @left <= @start
}

pub fn Place.length(self) -> Int { @end - @start }

pub fn Place.span(self) -> Text { span_in_words("beat", @start, @end) }

// Words the beats from `start` up to `end` as people count them, from 1. `noun` is "beat", or
// "Beat" to begin a sentence.
pub fn span_in_words(noun: Str, start: Int, end: Int) -> Text {
  if end - start == 1 { "{noun} {end}" } else { "{noun}s {start + 1} to {end}" }
}

pub fn Scrap.size(self) -> Int { @recording.chatter.size }

// What the scrap has at this beat of the tape, even if that's been trimmed off.
pub fn Scrap.untrimmed_frame_at(self, at: Int) -> Frame? {
  claim (result is not none) == (0 <= at - @place.left < @recording.chatter.size)

  if not (@place.left <= at < @place.left + @size()) { return none }
  from_left = at - @place.left
  index = if @place.is_backward { @size() - 1 - from_left } else { from_left }
  Frame {
    take_number: @recording.take_number,
    beat: @recording.first + index,
    is_backward: @place.is_backward,
    has_chatter: @recording.chatter[index],
  }
}

pub fn Scrap.frame_at(self, at: Int) -> Frame? {
  claim (result is not none) == (@place.start <= at < @place.end)
  claim if result is some(frame) {
    index = frame.beat - @recording.first
    frame.take_number == @recording.take_number
      and frame.is_backward == @place.is_backward
      and frame.has_chatter == @recording.chatter[index]
      and at - @place.left
        == if frame.is_backward { @recording.chatter.size - 1 - index } else { index }
  }

  if @place.start <= at < @place.end { @untrimmed_frame_at(at) } else { none }
}

pub fn Scrap.after(self, move: Move) -> Scrap {
  // No move changes what was recorded.
  claim result.recording == @recording and result.tape_length == @tape_length

  // Laying or lifting a scrap leaves its place alone, and no other move puts it on or off the tape.
  claim match move {
    :lay => result.place == Place { ..@place, is_on_tape: true }
    :lift => result.place == Place { ..@place, is_on_tape: false }
    else => result.place.is_on_tape == @place.is_on_tape
  }

  Scrap { ..self, place: @place_after(move) }
}

fn Scrap.place_after(self, move: Move) -> Place {
  Place { left, start, end, is_backward, .. } = @place
  right = left + @size()
  match move {
    :slide(to) => {
      by = to.clamp(0, @tape_length - @place.length()) - start
      Place { ..@place, left: left + by, start: start + by, end: end + by }
    }
    :trim_start(to) => Place { ..@place, start: to.clamp(max(left, 0), end - 1) }
    :trim_end(to) => Place { ..@place, end: to.clamp(start + 1, min(right, @tape_length)) }
    // What's kept stays where it is, so the trimmed ends change sides.
    :reverse => Place { ..@place, left: start - (right - end), is_backward: not is_backward }
    :lay => Place { ..@place, is_on_tape: true }
    :lift => Place { ..@place, is_on_tape: false }
  }
}

// Gives the number of beats that the scrap has slid since it lay as `before`, which is negative for
// a slide to the left. A trim or a turn counts for nothing.
pub fn Scrap.slid_since(self, before: Scrap) -> Int {
  // A trim leaves `left` alone. A turn can move it, and so is taken back first.
  is_turned = @place.is_backward != before.place.is_backward
  unturned = if is_turned { @place_after(:reverse) } else { @place }
  unturned.left - before.place.left
}

// The nearest beat to `wanted` that's from `low` to `high`.
pub spec fn nearest(wanted: Int, low: Int, high: Int) -> Int { max(low, min(wanted, high)) }

// A slide stops at the ends of the tape.
pub proof fn sliding_only_moves_the_sound(scrap: Scrap, to: Int, at: Int, moved_to: Int) {
  spec last_start = scrap.tape_length - (scrap.place.end - scrap.place.start)

  require moved_to == at + nearest(to, 0, last_start) - scrap.place.start

  claim scrap.after(:slide(to)).frame_at(moved_to) == scrap.frame_at(at)
  claim scrap.after(:slide(to)).untrimmed_frame_at(moved_to) == scrap.untrimmed_frame_at(at)
}

pub proof fn trimming_only_takes_off_an_end(scrap: Scrap, cut: Int, at: Int) {
  require scrap.place.start < cut < scrap.place.end
  claim scrap.after(:trim_start(cut)).frame_at(at)
    == if at < cut { none } else { scrap.frame_at(at) }
  claim scrap.after(:trim_end(cut)).frame_at(at) == if at < cut { scrap.frame_at(at) } else { none }
}

// Pulling an end back out brings back the beats that were cut off there, as far as the scrap and
// the tape go. The beats that were kept don't change.
pub proof fn pulling_the_start_out_restores_it(scrap: Scrap, to: Int, at: Int) {
  require to <= scrap.place.start
  claim scrap.after(:trim_start(to)).frame_at(at)
    == if max(to, 0) <= at < scrap.place.start {
      scrap.untrimmed_frame_at(at)
    } else {
      scrap.frame_at(at)
    }
}

pub proof fn pulling_the_end_out_restores_it(scrap: Scrap, to: Int, at: Int) {
  require to >= scrap.place.end
  claim scrap.after(:trim_end(to)).frame_at(at)
    == if scrap.place.end <= at < min(to, scrap.tape_length) {
      scrap.untrimmed_frame_at(at)
    } else {
      scrap.frame_at(at)
    }
}

pub proof fn trimming_too_far_leaves_one_beat(scrap: Scrap, to: Int) {
  claim if to >= scrap.place.end {
    scrap.after(:trim_start(to)).place.start == scrap.place.end - 1
  }

  claim if to <= scrap.place.start {
    scrap.after(:trim_end(to)).place.end == scrap.place.start + 1
  }
}

// Wherever an end is moved to, moving it back gives the scrap that the player had.
pub proof fn no_trim_loses_anything(scrap: Scrap, to: Int) {
  claim scrap.after(:trim_start(to)).after(:trim_start(scrap.place.start)) == scrap
  claim scrap.after(:trim_end(to)).after(:trim_end(scrap.place.end)) == scrap
}

pub proof fn reversing_mirrors_the_sound(scrap: Scrap, at: Int, opposite: Int) {
  require opposite == scrap.place.start + scrap.place.end - 1 - at
  claim scrap.after(:reverse).frame_at(opposite)
    == scrap.frame_at(at).map(frame => Frame { ..frame, is_backward: not frame.is_backward })
  claim scrap.after(:reverse).after(:reverse) == scrap
}
