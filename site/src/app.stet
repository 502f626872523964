import widgets/toasts
import ./bench { Bench }
import ./speaker { Speaker, WebAudio }
import ./tools { Tools }

with Speaker = WebAudio {}

view Page() {
  <main class="dark">
    <h1>"Splice the Radio Song"</h1>
    <Bench/>
    <Tools/>
    <toasts.ToastList/>
  </main>
}
