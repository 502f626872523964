// What's kept between visits: the player's work on every song, and which one is open.
import json { Json }
import ./level { Level }
import ./scrap { Place, Scrap }

pub const last_song = 999

pub type SongNumber = Int where 1 <= it <= last_song

// `best` is the fewest splices that the song has been finished in.
pub data Work is Json { places: List<Place> = [], hints_used: Size = 0, best: Size? = none }

pub data Shelf is Json {
  level: Level = :jingle,
  numbers: Map<Level, SongNumber> = Map(),
  works: Map<(Level, SongNumber), Work> = Map(),
}

// The song that was last open at this level.
pub fn Shelf.number_at(self, level: Level) -> SongNumber { @numbers.get(level) else 1 }

pub fn Shelf.work_on(self, level: Level, number: SongNumber) -> Work {
  @works.get((level, number)) else Work {}
}

pub fn Work.record(edit self, places: [Place], score: Size?) {
  @places = places
  if score is some(splices) { @best = min(splices, @best else splices) }
}

// Saved places that don't suit these scraps are ignored.
pub fn Work.restore(self, dealt: [Scrap]) -> List<Scrap> {
  // Nothing that's saved can change what's on a scrap.
  claim result.size == dealt.size
  claim every lane in 0..dealt.size { result[lane].recording == dealt[lane].recording }

  if @places.size != dealt.size { return dealt }
  var scraps = List<Scrap>()
  for lane, scrap in dealt {
    if not @places[lane].fits(scrap.size(), scrap.tape_length) { return dealt }
    scraps.push(Scrap { ..scrap, place: @places[lane] })
  }

  scraps
}
