// The cutting mat, with the player's tape along the top and the scraps below it.
import icons { Icon }
import ./following
import ./hinting
import ./lane { Lane }
import ./playback
import ./session
import ./song { beats_per_bar }
import ./synth
import ./tape { Verdict }
import ./strip { Strip, percent }
import ./viewport

pub view Bench() {
  <section class="bench" aria-label="Cutting mat" on.scroll={following.stop_if_scrolled()}>
    <div class="mat" class.crowded={session.scraps.size > 5} style.--beats={session.length}>
      <Ruler/>
      <Tape/>
      <Marks/>
      for lane, scrap in session.scraps key lane { <Lane lane={lane} scrap={scrap}/> }
      <Playhead/>
    </div>
  </section>
}

fn play_from(event: PointerEvent) {
  beat = (F64(session.length) * event.x / event.width).floor()
  playback.play(:tape(beat.to_int_clamped(0, session.length - 1)))
}

view Ruler() {
  <div class="lane ruler">
    <div class="margin">"Play from"</div>
    <div class="bars">
      for bar in 0..session.length / beats_per_bar {
        at = bar * beats_per_bar
        <button
          class="plain"
          aria-label="Play from beat {at + 1}"
          on.click={playback.play(:tape(at))}
        >
          "{at + 1}"
        </button>
      }
    </div>
  </div>
}

view Tape() {
  is_playing = playback.playing is some(:tape(_))

  <div class="lane tape" class.finished={session.is_finished}>
    <div class="margin">
      <button
        class="primary"
        on.click={if is_playing { playback.stop() } else { playback.play(:tape(0)) }}
      >
        <Icon name={if is_playing { icons.square } else { icons.play }}/>
        if is_playing { "Stop" } else { "Play tape" }
      </button>
    </div>
    // The ruler's buttons do this job for the keyboard.
    <div class="track" role="presentation" on.click={play_from(event)}>
      <span class="blank">"Your tape"</span>
      <Strip frames={session.frames}/>
      if hinting.highlight?.stretch is some(stretch) {
        <div
          class="stretch"
          role="img"
          aria-label="{stretch.name()}: marked for a recut"
          style.left="{percent(stretch.start)}%"
          style.width="{percent(stretch.length())}%"
          style.--above="{viewport.highlight_above}px"
          style.--below="{viewport.highlight_below}px"
        >
          <Icon name={icons.scissors}/>
        </div>
      }
      for at in session.splices { <div class="splice" style.left="{percent(at)}%"></div> }
    </div>
  </div>
}

view Marks() {
  <div class="lane">
    <div class="margin caption">"On the tape"</div>
    <div class="marks">
      for at, mark in playback.marks key at {
        <div>
          if mark is some(verdict) {
            <Mark verdict={verdict} aria-label="Beat {at + 1}: {verdict.label}"/>
          }
        </div>
      }
    </div>
  </div>
}

pub view Mark(verdict: Verdict, ...span) {
  icon = match verdict {
    :right => icons.check
    :wrong | :gap => icons.x
    :backward => icons.arrow_left
    :chatter => icons.message_circle
  }

  <span class="mark" class.right={verdict == :right} role="img" ...><Icon name={icon}/></span>
}

view Playhead() {
  cue = playback.sounding else return

  <div class="over-tracks">
    <div
      class="playhead"
      key={cue.at}
      style.left="{percent(cue.at)}%"
      style.width="{percent(1)}%"
      style.--beat="{synth.beat_seconds(session.song)}s"
    ></div>
  </div>
}
