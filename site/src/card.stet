// The cassette's paper card, which keeps the score and says what to try next.
import icons { Icon }
import ./advice { advice }
import ./browsing
import ./keepsake
import ./playback
import ./session

pub view Card() {
  <section class="inlay" id="card" class.finished={session.is_finished} aria-label="Score">
    <dl>
      if not session.is_finished {
        <div>
          <dt>"Heard right"</dt>
          <dd>"{playback.marks.count(mark => mark == :right)} of {session.length}"</dd>
        </div>
      }
      <div><dt>"Splices"</dt><dd>"{session.splices.size}"</dd></div>
      <div><dt>"Par"</dt><dd>"{session.puzzle.par()}"</dd></div>
      if session.work.best is some(best) {
        <div><dt>"Best"</dt><dd>"{best}"</dd></div>
        <div><dt>"Fewest"</dt><dd>"{session.fewest}"</dd></div>
      }
    </dl>
    <p role="status">
      if session.score is some(splices) {
        <b>"One clean song!"</b>
        " {praise(splices, session.puzzle.par())}"
        if splices > session.fewest {
          " It can be done in {session.fewest}."
        } else {
          " It can't be done in fewer."
        }
        if session.work.hints_used > 0 {
          " You had {session.work.hints_used.with_noun("hint", "hints")}."
        }
      } else {
        {advice(session.scraps, playback.marks, playback.playing)}
      }
    </p>
    if session.clean_tape is some(clean) {
      <div class="row">
        <button class="small" on.click={keepsake.download(clean)}>
          <Icon name={icons.download}/>"Keep a copy"
        </button>
        <button class="small" on.click={browsing.skip_songs(1)}>
          <Icon name={icons.skip_forward}/>"Another song"
        </button>
      </div>
    }
  </section>
}

fn praise(splices: Int, par: Int) -> Text {
  count = splices.with_noun("splice", "splices")
  if splices < par {
    return "It took just {count}, which is {par - splices} under par."
  }

  if splices == par { return "It took {count}, right on par." }
  "It took {count}, which is {splices - par} over par."
}

expect praise(1, 3) == "It took just 1 splice, which is 2 under par."
