import widgets/toasts
import ./bench { Bench }
import ./card { Card }
import ./cassette { Cassette }
import ./picker { Picker }
import ./speaker { Speaker, WebAudio }
import ./tools { Tools }

with Speaker = WebAudio {}

view Page() {
  <main class="dark">
    <header class="top">
      <div class="intro">
        <h1><span>"Splice"</span>" the Radio Song"</h1>
        <p>
          "Someone taped this song five times, and the announcer talked over every take. Cut one clean copy from the scraps."
        </p>
        <Picker/>
      </div>
      <Cassette/>
      <Card/>
    </header>
    <Bench/>
    <Tools/>
    <toasts.ToastList/>
  </main>
}
