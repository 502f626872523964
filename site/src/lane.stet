// One scrap, in a lane of its own under the tape.
import ./scrap { Scrap }
import ./session
import ./strip { Strip, percent }

pub view Lane(lane: Int, scrap: Scrap) {
  name = session.names[lane]
  place = scrap.place

  <div class="lane take-{scrap.recording.take_number}" class.off={not place.is_on_tape}>
    <div class="margin"><span class="name"><span class="wide-only">"Take "</span>{name}</span></div>
    <div class="track" id="track-{lane}">
      <div
        class="offcuts"
        style.left="{percent(place.left)}%"
        style.width="{percent(scrap.size())}%"
      >
        <Strip
          frames={List.filled_by(scrap.size(), i => scrap.untrimmed_frame_at(place.left + i))}
        />
      </div>
      <div
        class="scrap"
        id="scrap-{lane}"
        role="slider"
        tabindex="0"
        aria-label="Take {name}"
        aria-valuemin="1"
        aria-valuemax={scrap.tape_length - place.length() + 1}
        aria-valuenow={place.start + 1}
        aria-valuetext="beats {place.start + 1} to {place.end}"
        style.left="{percent(place.start)}%"
        style.width="{percent(place.length())}%"
      >
        <Strip frames={List.filled_by(place.length(), i => scrap.frame_at(place.start + i))}/>
      </div>
    </div>
  </div>
}
