#!/usr/bin/env node
// Plays the built page through its real speaker, and checks every sample that comes out of each ear.
//
// The song's samples come from the WAV file of a finished tape, which doesn't pass through the
// speaker, and which keepsake.tests compares with the song. helpers.tests describes the scraps.
import assert from "node:assert/strict"
import { recorderScript, withPage } from "./chromium.mjs"

const sampleRate = 32_000
const songBeats = 32

// Sound starts a tenth of a second after a press. What was playing has faded out by then.
const pause = sampleRate / 10

// The WAV file has only 16 bits.
const tolerance = 1 / 32_767

await withPage(process.env.SITE, recorderScript, async (inPage, { press }) => {
  const passages = []

  // After the delay, each ear should get these samples, and then silence for the rest of the time.
  async function hear(title, seconds, { left, right = left, delay = pause, fadesFirst, isBusy }) {
    const span = await inPage((...args) => recorder.listen(...args), seconds, isBusy)
    passages.push({ title, ...span, expected: [left, right], delay, fadesFirst })
  }

  await press("Hint", 6)
  await press("Keep a copy")
  const song = readWav(await inPage(() => recorder.downloaded()))
  const size = song.length / songBeats
  const beats = (...numbers) => numbers.flatMap(beat => song.slice(beat * size, (beat + 1) * size))
  assert(song.some(sample => sample > 0.3), "the song should be loud enough to hear")
  await hear("the finished tape plays the whole song in both ears", 20, { left: song })

  // Take 2 is off the tape. This leaves it with the song's beats 12 to 14, at the tape's 10 to 12.
  await press("Take 2")
  await press("Trim end left", 5)
  await press("Compare")
  await hear("Compare loops the tape in the left ear and the scrap in the right", 2.6, {
    left: beats(10, 11, 12, 10, 11, 12),
    right: beats(12, 13, 14, 12, 13, 14),
  })

  await press("Play from beat 5")
  await hear("playing something else silences what was playing", 1.1, {
    left: beats(4, 5, 6),
    fadesFirst: true,
  })

  await press("Stop")
  await hear("Stop silences even a beat that was sent ahead", 2, { left: [], fadesFirst: true })

  await inPage(() => recorder.interrupt())
  await press("Turn around")
  await press("Listen to take 2")
  await hear("after a phone call, Listen plays what's kept of a backward scrap", 3, {
    left: beats(12, 13, 14).reverse(),
  })

  await press("Play from beat 29")
  await hear("a busy page runs out of sound", 2, { left: beats(28), isBusy: true })
  await hear("it then carries on, and its late beats don't pile up", 2, {
    left: beats(29, 30, 31),
    delay: 0,
  })

  const recording = await inPage(() => recorder.finish())
  assert.equal(recording.sampleRate, sampleRate)
  const ears = recording.ears.map(readFloats)
  for (const passage of passages) check(passage, ears)
})

function check({ title, from, to, expected, delay, fadesFirst }, ears) {
  for (const [ear, side] of ["left", "right"].entries()) {
    for (let i = fadesFirst ? pause : 0; i < to - from; i++) {
      const heard = ears[ear][from + i]
      const wanted = expected[ear][i - delay] ?? 0
      if (Math.abs(heard - wanted) <= tolerance) continue
      assert.fail(`${title}: at ${i / sampleRate} s the ${side} ear has ${heard}, not ${wanted}`)
    }
  }

  console.log(`ok: ${title}`)
}

function readWav(base64) {
  const headerSize = 44
  return Array.from(new Int16Array(bytesOf(base64), headerSize), sample => sample / 32_767)
}

function readFloats(base64) {
  return new Float32Array(bytesOf(base64))
}

function bytesOf(base64) {
  return new Uint8Array(Buffer.from(base64, "base64")).buffer
}
