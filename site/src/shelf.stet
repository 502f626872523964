// What's kept between visits: the player's work on every song, and which one is open.
import json { Json }
import ./level { Level }
import ./puzzle { have_same_recordings }
import ./scrap { Place, Scrap }

pub const last_song = 999

pub type SongNumber = Int where 1 <= it <= last_song

// `best` is the fewest splices that the song has been finished in.
pub data Work is Json { places: List<Place> = [], hints_used: Size = 0, best: Size? = none }

pub data Shelf is Json {
  level: Level = :jingle,
  numbers: Map<Level, SongNumber> = Map(),
  works: Map<(Level, SongNumber), Work> = Map(),
}

// The song that was last open at this level.
pub fn Shelf.number_at(self, level: Level) -> SongNumber { @numbers.get(level) else 1 }

pub fn Shelf.work_on(self, level: Level, number: SongNumber) -> Work {
  @works.get((level, number)) else Work {}
}

pub fn Work.record(edit self, places: [Place], score: Size?) {
  claim @places == places and @hints_used == old @hints_used

  // The best is a score that was really made, and no score that's been made is better.
  claim @best == old @best or @best == score
  claim if old @best is some(earlier) { @best is some(best) and best <= earlier }
  claim if score is some(latest) { @best is some(best) and best <= latest }

  @places = places
  if score is some(splices) { @best = min(splices, @best else splices) }
}

// Saved places that don't suit these scraps are ignored.
pub fn Work.restore(self, dealt: [Scrap]) -> List<Scrap> {
  // Nothing that's saved can change what's on a scrap.
  claim result.size == dealt.size
  claim every lane in 0..dealt.size { result[lane].recording == dealt[lane].recording }
  claim never panics

  // The saved places are used all together, or not at all.
  spec suits = @places.size == dealt.size and every lane in 0..dealt.size {
    @places[lane].fits(dealt[lane].recording.chatter.size, dealt[lane].tape_length)
  }

  claim every lane in 0..dealt.size {
    result[lane].tape_length == dealt[lane].tape_length
      and result[lane].place == if suits { @places[lane] } else { dealt[lane].place }
  }

  if @places.size != dealt.size { return dealt }
  var scraps = List<Scrap>()
  for lane, scrap in dealt {
    if not @places[lane].fits(scrap.size(), scrap.tape_length) { return dealt }
    scraps.push(Scrap { ..scrap, place: @places[lane] })
  }

  scraps
}

// However the scraps have been arranged, they come back just as they were left.
pub proof fn saved_work_comes_back(work: Work, dealt: [Scrap], arranged: [Scrap]) {
  require have_same_recordings(arranged, dealt)
  require work.places == arranged.map(scrap => scrap.place)
  claim work.restore(dealt) == arranged
}
