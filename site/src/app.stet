import ./bench { Bench }

view Page() {
  <main class="dark">
    <h1>"Splice the Radio Song"</h1>
    <Bench/>
  </main>
}
