// Chooses a length of song, and a song of that length.
import icons { Icon }
import ./browsing
import ./level { Level }
import ./session
import ./shelf { last_song }

pub view Picker() {
  <div class="row" style.--gap="6px">
    <div class="segmented" role="group" aria-label="Length">
      for level in Level.all {
        <button aria-pressed={session.level == level} on.click={browsing.open_level(level)}>
          {level.label}
        </button>
      }
    </div>
    <div class="stepper">
      <button
        class="ghost icon"
        aria-label="Previous song"
        disabled={session.number == 1}
        on.click={browsing.skip_songs(-1)}
      >
        <Icon name={icons.skip_back}/>
      </button>
      <div class="number" data-widest="Song {last_song}">
        <span>"Song {session.number}"</span>
        if session.has_star {
          <span class="star" role="img" aria-label="Tightest cut"><Icon name={icons.star}/></span>
        }
      </div>
      <button
        class="ghost icon"
        aria-label="Next song"
        disabled={session.number == last_song}
        on.click={browsing.skip_songs(1)}
      >
        <Icon name={icons.skip_forward}/>
      </button>
    </div>
  </div>
}
