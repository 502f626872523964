// Tapes a song off the radio five times, and keeps some scraps of each take. It works from the
// answer: the scraps are laid out as a finished tape, and the announcer talks where that isn't
// heard.
import random { Rng }
import ./level { Level }
import ./scrap { Place, Recording, Scrap, take_count }
import ./tape { is_on_top, lane_at, lies_at }

// How many beats the announcer talks for at a time.
const remark = 2

// There are no gaps, and each scrap runs forward at the part of the song that it was recorded from.
pub spec fn is_lined_up(scraps: [Scrap], length: Int) -> Bool {
  has_no_gaps = every at in 0..length {
    any scrap in scraps { lies_at(scrap.place, at) }
  }

  has_no_gaps and every scrap in scraps {
    scrap.place.left == scrap.recording.first and not scrap.place.is_backward
  }
}

pub spec fn is_clean_at(recording: Recording, beat: Int) -> Bool {
  0 <= beat - recording.first < recording.chatter.size
    and not recording.chatter[beat - recording.first]
}

pub spec fn plays_clean(scraps: [Scrap], length: Int) -> Bool {
  every at in 0..length {
    every lane in 0..scraps.size {
      if is_on_top(scraps, lane, at) { is_clean_at(scraps[lane].recording, at) }
    }
  }
}

spec fn have_same_places(these: [Scrap], those: [Scrap]) -> Bool {
  these.size == those.size and every lane in 0..these.size {
    these[lane].place == those[lane].place
      and these[lane].recording.first == those[lane].recording.first
  }
}

// Gives the scraps as they lie in the answer, in the order of their takes.
pub fn record(level: Level, length: Int, edit rng: Rng) -> List<Scrap> {
  claim is_lined_up(result, length) and plays_clean(result, length)

  var scraps = chain(level.links, length, edit rng)
  for link in spread(level.patches, level.links, edit rng) {
    add_patch(edit scraps, link, edit rng)
  }

  for link in spread(level.spares, level.links, edit rng) {
    invariant is_lined_up(scraps, length)

    scraps.push(spare(scraps[link].place.start, length, edit rng))
  }

  scraps.sort_by(scrap => scrap.recording.first)
  prove is_lined_up(scraps, length)
  share_among_takes(edit scraps, edit rng)
  prove is_lined_up(scraps, length)
  scraps.sort_by(scrap => scrap.recording.take_number)
  prove is_lined_up(scraps, length)
  hushed(scraps)
}

fn chain(links: Int, length: Int, edit rng: Rng) -> List<Scrap> {
  claim is_lined_up(result, length)

  var scraps = List<Scrap>(), start = 0
  for link in 1..links {
    invariant is_lined_up(scraps, start)

    end = length * link / links + rng.between(-1, 1)
    scraps.push(scrap_around(start, end, length, edit rng))
    start = end
  }

  scraps.push(scrap_around(start, length, length, edit rng))
  scraps
}

// A scrap that's trimmed to these beats. Untrimmed, it goes on cleanly for a little each way, so
// that it can be matched with its neighbors, and then runs into chatter.
fn scrap_around(start: Int, end: Int, length: Int, edit rng: Rng) -> Scrap {
  claim result.place == Place { left: result.recording.first, start, end, is_on_tape: true }

  early_remark = start - rng.between(1, 2) - remark
  late_remark = end + 2
  has_late_remark = start == 0 or rng.chance(0.5)
  first = max(early_remark - rng.below(2), 0)
  last =
    min(if has_late_remark { late_remark + remark + rng.below(2) } else { late_remark }, length)

  var recording = Recording { take_number: 1, first, chatter: List.filled(last - first, false) }
  recording = talked_over(talked_over(recording, early_remark), late_remark)
  Scrap {
    recording,
    place: Place { left: first, start, end, is_on_tape: true },
    tape_length: length,
  }
}

fn talked_over(recording: Recording, from: Int) -> Recording {
  chatter = List.filled_by(recording.chatter.size, i => {
    recording.chatter[i] or from <= recording.first + i < from + remark
  })

  Recording { ..recording, chatter }
}

fn add_patch(edit scraps: List<Scrap>, link: Int, edit rng: Rng) {
  start = (scraps[link].place.start + scraps[link].place.end - remark) / 2
  scraps[link] = Scrap { ..scraps[link], recording: talked_over(scraps[link].recording, start) }
  scraps.push(scrap_around(start, start + remark, scraps[link].tape_length, edit rng))
}

// A spare looks as if it would bridge a cut, but is spoiled in the middle.
fn spare(cut: Int, length: Int, edit rng: Rng) -> Scrap {
  start = max(cut - rng.between(4, 6), 0)
  end = min(cut + rng.between(4, 6), length)
  clean = Recording { take_number: 1, first: start, chatter: List.filled(end - start, false) }
  recording = talked_over(clean, cut - rng.between(0, remark))
  Scrap { recording, place: Place { left: start, start, end }, tape_length: length }
}

// Picks some links, of which none is the first and no two are neighbors.
fn spread(count: Int, links: Int, edit rng: Rng) -> List<Int> {
  var picked = List<Int>()
  for i in 0..count {
    picked.push(i * links / count + rng.between(1, links / count - 1))
  }

  picked
}

// A take has each beat only once, so each scrap goes to the take that has been free the longest.
// The opening is always in take 1, and the other numbers give nothing away.
fn share_among_takes(edit scraps: List<Scrap>, edit rng: Rng) {
  claim have_same_places(scraps, old scraps)

  numbers = [1] + rng.sample([2, 3, 4, 5], take_count - 1)
  var free_from = Map<Int, Int>()
  for edit scrap in scraps {
    number = numbers.min_by(candidate => free_from.get(candidate) else 0)
      else panic("there are five takes")
    free_from[number] = scrap.recording.first + scrap.size()
    scrap = Scrap { ..scrap, recording: Recording { ..scrap.recording, take_number: number } }
  }
}

// Takes out any chatter that the answer would play, so that no choice of the numbers above can
// leave a song that can't be mended.
fn hushed(scraps: [Scrap]) -> List<Scrap> {
  claim have_same_places(result, scraps)
  claim every length: Int {
    if is_lined_up(scraps, length) { plays_clean(result, length) }
  }

  List.filled_by(scraps.size, lane => {
    recording = scraps[lane].recording
    chatter = List.filled_by(recording.chatter.size, i => {
      recording.chatter[i] and lane_at(scraps, recording.first + i) != lane
    })

    Scrap { ..scraps[lane], recording: Recording { ..recording, chatter } }
  })
}
