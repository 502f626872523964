// One scrap, in a lane of its own under the tape.
import icons { Icon }
import ./dragging
import ./hold { Grip, Hold }
import ./moves
import ./playback
import ./scrap { Scrap }
import ./selection
import ./session
import ./strip { Strip, percent }
import ./tape

// How many pixels of each end are for trimming. lane.css draws the grips to match.
const grip_width = 12.0

fn grip_at(event: PointerEvent) -> Grip {
  reach = min(grip_width, event.width / 4.0)
  if event.x < reach { :start } else if event.x > event.width - reach { :end } else { :middle }
}

fn grab(lane: Int, event: PointerEvent) {
  if event.button != 0 { return }
  place = session.scraps[lane].place
  grabbed_at = F64(place.start) + F64(place.length()) * event.x / event.width
  dragging.grab(Hold { lane, grip: grip_at(event), pointer: event.id, grabbed_at })
}

fn listen(lane: Int) {
  selection.select_and_show(lane)
  playback.listen_or_stop()
}

pub view Lane(lane: Int, scrap: Scrap) {
  name = session.names[lane]
  place = scrap.place
  is_playing = playback.playing == :alone(lane)

  <div
    class="lane take-{scrap.recording.take_number}"
    class.off={not place.is_on_tape}
    class.selected={selection.lane == lane}
  >
    <div class="margin">
      <label class="name">
        <input
          type="checkbox"
          aria-label="Take {name} is on the tape"
          checked={place.is_on_tape}
          on.change={moves.lay_or_lift(lane)}
        />
        <span><span class="wide-only">"Take "</span>{name}</span>
      </label>
      <button
        class="listen icon small"
        aria-label="Listen to take {name}"
        aria-pressed={is_playing}
        on.click={listen(lane)}
      >
        <Icon name={if is_playing { icons.square } else { icons.play }}/>
      </button>
    </div>
    <div
      class="track"
      id="track-{lane}"
      on.pointermove={dragging.drag_to(event.id, F64(session.length) * event.x / event.width)}
    >
      <div
        class="offcuts"
        style.left="{percent(place.left)}%"
        style.width="{percent(scrap.size())}%"
      >
        <Strip
          frames={List.filled_by(scrap.size(), i => scrap.untrimmed_frame_at(place.left + i))}
        />
      </div>
      <div
        class="scrap"
        id="scrap-{lane}"
        role="slider"
        // The focus selects a scrap, so Tab has to pass over the others.
        tabindex={if selection.lane == lane { 0 } else { -1 }}
        aria-label="Take {name}"
        aria-valuemin="1"
        aria-valuemax={scrap.tape_length - place.length() + 1}
        aria-valuenow={place.start + 1}
        aria-valuetext={place.span()}
        style.left="{percent(place.start)}%"
        style.width="{percent(place.length())}%"
        style.--kept={place.length()}
        on.focus={selection.select(lane)}
        on.pointerdown={grab(lane, event)}
        // This handler makes the scrap keep hold of the pointer. The track does the measuring.
        on.pointermove={}
        on.pointerup={dragging.let_go(event.id)}
        on.pointercancel={dragging.lose_hold(event.id)}
        // If a menu opens during a drag, there's neither a release nor a cancel.
        on.lostpointercapture={dragging.lose_hold(event.id)}
      >
        <Strip frames={List.filled_by(place.length(), i => scrap.frame_at(place.start + i))}/>
        for at in place.start..place.end {
          if place.is_on_tape and tape.lane_at(session.scraps, at) != lane {
            <div class="covered" style.grid-column={at - place.start + 1}></div>
          }
        }
        <div class="grip first"></div>
        <div class="grip last"></div>
      </div>
    </div>
  </div>
}
