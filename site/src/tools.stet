// The buttons that work on the selected scrap, and the hints. They stay on the screen as it
// scrolls.
import icons { Icon }
import ./hinting
import ./hold { Grip }
import ./moves
import ./playback
import ./selection
import ./session

pub view Tools() {
  scrap = session.scraps[selection.lane]

  <section
    class="tools take-{scrap.recording.take_number}"
    class.with-hint={hinting.sentence is not none}
    aria-label="Tools"
  >
    <p class="hint" role="status">
      if hinting.sentence is some(sentence) { {sentence} }
    </p>
    <p class="chosen">
      <b>"Take {session.names[selection.lane]}"</b>
      <small data-widest="beats 00 to 00">{scrap.place.span()}</small>
    </p>
    <button
      aria-pressed={playback.playing is some(:compare(_))}
      on.click={playback.compare_or_stop()}
    >
      <Icon name={icons.headphones}/>
      "Compare"
    </button>
    <button on.click={moves.turn_around()}>
      <Icon name={icons.arrow_left_right}/>"Turn around"
    </button>
    <Stepper label="Slide" grip={:middle}/>
    <Stepper label="Trim start" grip={:start}/>
    <Stepper label="Trim end" grip={:end}/>
    <div class="history">
      if hinting.has_hint {
        <button class="ask" on.click={hinting.take_hint()}>
          <Icon name={icons.lightbulb}/>"Hint"
        </button>
      } else {
        // This keeps the button's room, so that Undo and Redo stay where they are.
        <span class="ask button"><Icon name={icons.lightbulb}/>"Hint"</span>
      }
      <button
        class="ghost icon"
        aria-label="Undo"
        disabled={not session.history.can_undo()}
        on.click={moves.undo()}
      >
        <Icon name={icons.undo_2}/>
      </button>
      <button
        class="ghost icon"
        aria-label="Redo"
        disabled={not session.history.can_redo()}
        on.click={moves.redo()}
      >
        <Icon name={icons.redo_2}/>
      </button>
      <button class="ghost" on.click={moves.start_over()}>"Start over"</button>
    </div>
  </section>
}

view Stepper(label: Str, grip: Grip) {
  <div class="stepper">
    <button class="ghost icon" aria-label="{label} left" on.click={moves.nudge(grip, -1)}>
      <Icon name={icons.chevron_left}/>
    </button>
    <span aria-hidden="true">{label}</span>
    <button class="ghost icon" aria-label="{label} right" on.click={moves.nudge(grip, 1)}>
      <Icon name={icons.chevron_right}/>
    </button>
  </div>
}
