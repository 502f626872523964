// Keeps a copy of the finished tape, as a WAV file. Making a whole song takes long enough to leave
// the speaker with nothing to play, so the page's thread never does that while there's sound.
import browser
import worker
import ./playback
import ./synth { sample_rate }
import ./tape { CleanTape }
import ./wav

pub action download(clean: CleanTape) {
  queue if running

  bytes = await make_in_worker(clean) else await make_beat_by_beat(clean)
  Files.download(File([Uint8Array(bytes)], "{clean.song.title}.wav", type: "audio/wav"))
}

// This gives none if the worker's script can't be fetched, as when the page has gone offline.
fn make_in_worker(clean: CleanTape) -> List<u8>? {
  await worker.run(() => {
    wav.encode(clean.frames().flat_map(frame => synth.sound_of(clean.song, frame)), sample_rate)
  })
}

fn make_beat_by_beat(clean: CleanTape) -> List<u8> {
  var file = wav.header(clean.song.beats.size * synth.samples_per_beat(clean.song), sample_rate)
  for frame in clean.frames() {
    // A tab that's hidden and silent would sleep for a second each time.
    if playback.playing is not none { await sleep(10ms) }
    wav.put_samples(edit file, synth.sound_of(clean.song, frame))
  }

  file
}
