// A length of tape, in the colors of its takes, with its sound drawn on it.
import ./scrap { Frame }
import ./session
import ./sketch

// Some beats as a percentage of the whole tape, for placing things along it.
pub fn percent(beats: Int) -> F64 { 100.0 * F64(beats) / F64(session.length) }

pub view Strip(frames: List<Frame?>) {
  <div class="strip" aria-hidden="true">
    for i, run in sketch.runs(frames) key i {
      <div
        class="run take-{run.take_number else 0}"
        class.chatter={run.has_chatter}
        style.flex-grow={run.beats}
      >
        if run.has_chatter { <span>"blah"</span> }
      </div>
    }
    <svg viewBox="0 0 {frames.size * sketch.beat_width} {sketch.height}" preserveAspectRatio="none">
      <path class="waveform" d={sketch.waveform(session.song, frames)}/>
      <path class="melody" d={sketch.melody(session.song, frames)}/>
    </svg>
  </div>
}
