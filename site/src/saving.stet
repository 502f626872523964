// Keeps the shelf in the browser's storage, which all of the page's tabs share.
import storage
import ./level { Level }
import ./scrap { Place }
import ./shelf { Shelf, SongNumber, Work }

// `on.outside_change` hears of a save that this tab didn't make.
pub helper saved_shelf(on.outside_change) {
  // Only the area :unsent outlasts a browser that's killed. Until something is saved there, the
  // shelf is the one that the first release kept in :local.
  live first_release = storage.slot("shelf", Shelf {})

  live slot = storage.slot(
    "shelf",
    @first_release.value,
    area: :unsent,
    on.outside_change: on.outside_change(),
  )

  pub fn last_level() -> Level { @slot.value.level }

  pub fn number_at(level: Level) -> SongNumber { @slot.value.number_at(level) }

  pub fn work_on(level: Level, number: SongNumber) -> Work { @slot.value.work_on(level, number) }

  pub fn record_open_song(level: Level, number: SongNumber) {
    @slot.change(it => {
      it.level = level
      it.numbers[level] = number
    })
  }

  pub fn record_work(level: Level, number: SongNumber, places: [Place], score: Size?) {
    @slot.change(it => it.works.get_or_insert((level, number), Work {}).record(places, score))
  }

  pub fn count_hint(level: Level, number: SongNumber) {
    @slot.change(it => it.works.get_or_insert((level, number), Work {}).hints_used += 1)
  }
}
