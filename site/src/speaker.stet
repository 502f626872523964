// The browser's sound, behind a port so that tests can listen to it.
import browser
import ./synth { sample_rate }

// Times are in seconds, on the speaker's own clock.
pub port Speaker {
  // Silences whatever is playing or waiting. Gives false if this browser can't make sound.
  reset() -> Bool
  now() -> F64?
  play(left: [F32], right: [F32], at: F64)
}

var audio: AudioContext? = none
var output: GainNode? = none

pub data WebAudio {}

pub WebAudio is Speaker {
  fn reset(self) -> Bool { start_afresh() }
  fn now(self) -> F64? { audio_time() }
  fn play(self, left: [F32], right: [F32], at: F64) { schedule(left, right, at) }
}

fn start_afresh() -> Bool {
  // A browser allows sound only after a click or a key press, so this can't be made sooner.
  if @audio is none and window.supports("AudioContext") {
    @audio = AudioContext(sample_rate: sample_rate)
  }

  context = @audio else return false
  wake(context)

  // A quick fade doesn't click.
  if @output is some(output) {
    output.gain.set_target_at_time(0.0, context.current_time, 0.01)
  }

  fresh = GainNode(context)
  fresh.connect(context.destination)
  @output = fresh
  true
}

fn audio_time() -> F64? { @audio?.current_time }

fn schedule(left: [F32], right: [F32], at: F64) {
  context = @audio else return
  volume = @output else return
  buffer = AudioBuffer(length: left.size, number_of_channels: 2, sample_rate: sample_rate)
  buffer.copy_to_channel(left, 0)
  buffer.copy_to_channel(right, 1)
  source = AudioBufferSourceNode(context, buffer: buffer)
  source.connect(volume)
  source.start(at)
}

// A phone suspends sound for a call, or when its screen locks.
action wake(context: AudioContext) {
  restart if running

  await context.resume()
}
