import storage
import widgets/toasts
import ./bench { Bench }
import ./browsing
import ./card { Card }
import ./cassette { Cassette }
import ./help { Help }
import ./keepsake
import ./keys
import ./picker { Picker }
import ./playback
import ./session
import ./space_bar
import ./speaker { Speaker, WebAudio }
import ./synth
import ./tools { Tools }
import ./wav

with Speaker = WebAudio {}

// The page's thread has to be free to feed the speaker, so it makes sound only a beat at a time.
claim never uses synth.sound_of except [
  playback.send,
  keepsake.make_in_worker,
  keepsake.make_beat_by_beat,
]

claim never uses wav.encode except [keepsake.make_in_worker]

// No song is loaded while the last one is still playing.
claim never uses session.load_song except [browsing.open]

// With the melody drawn on each scrap, the game can be played by eye.
live shows_notes = storage.slot("shows_notes", false)

view Page() {
  <main
    class="dark"
    class.with-notes={@shows_notes.value}
    on.keydown={if space_bar.press(event) == :game { keys.press(event) }}
    on.keyup={space_bar.release(event)}
  >
    <header class="top">
      <div class="intro">
        <h1><span>"Splice"</span>" the Radio Song"</h1>
        <p>
          "Someone taped this song five times, and the announcer talked over every take. Cut one clean copy from the scraps."
        </p>
        <Picker/>
        <div class="row">
          <Help/>
          <label>
            <input
              type="checkbox"
              role="switch"
              checked={@shows_notes.value}
              on.change={@shows_notes.set(checked)}
            />
            "Show the notes"
          </label>
        </div>
      </div>
      <Cassette/>
      <Card/>
    </header>
    <Bench/>
    <Tools/>
    <toasts.ToastList/>
  </main>
}
