import widgets/toasts
import ./bench { Bench }
import ./card { Card }
import ./cassette { Cassette }
import ./help { Help }
import ./keys
import ./picker { Picker }
import ./speaker { Speaker, WebAudio }
import ./tools { Tools }

with Speaker = WebAudio {}

view Page() {
  <main class="dark" on.keydown={keys.press(event)}>
    <header class="top">
      <div class="intro">
        <h1><span>"Splice"</span>" the Radio Song"</h1>
        <p>
          "Someone taped this song five times, and the announcer talked over every take. Cut one clean copy from the scraps."
        </p>
        <Picker/>
        <div class="row"><Help/></div>
      </div>
      <Cassette/>
      <Card/>
    </header>
    <Bench/>
    <Tools/>
    <toasts.ToastList/>
  </main>
}
