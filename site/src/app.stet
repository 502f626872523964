import ./bench { Bench }
import ./tools { Tools }

view Page() {
  <main class="dark">
    <h1>"Splice the Radio Song"</h1>
    <Bench/>
    <Tools/>
  </main>
}
