#!/usr/bin/env node
// Keeps a copy of a finished Extended as it plays, in real time, and looks for a gap in the sound.
// A busy machine can leave gaps of its own, so run this by itself:
//
//   stet build && SITE=site/tmp/site slow/keep-a-copy.mjs
import assert from "node:assert/strict"
import { withPage } from "../test/chromium.mjs"

// The file that earlier releases made.
const song = {
  name: "Rooftop Telephone.wav",
  size: 2_275_500,
  sha256: "1bb8270eea5f84270b7cbad883f042ec26175091c62ee49f8496d47b99c3ac43",
}

for (const isOffline of [false, true]) {
  await keepCopy(isOffline, async inPage => {
    assert.deepEqual(await inPage(filesWithin, 5000), [song])
    await inPage(untilSent, 64)
    assert.deepEqual(await inPage(gaps), [])
  })

  for (const next of ["Start over", "Another song"]) {
    await keepCopy(isOffline, async (inPage, click) => {
      await click(next)
      assert.deepEqual(await inPage(filesWithin, 5000), [song])
    })
  }

  console.log(`ok: the song is copied as it plays on unbroken, ${isOffline ? "offline" : "online"}`)
}

function keepCopy(isOffline, afterward) {
  return withPage(process.env.SITE, `(${watch})()`, async (inPage, { mouse, goOffline }) => {
    async function click(name) {
      await inPage(bringIntoView, name)
      const at = await inPage(name => page.middleOf(name), name)
      await mouse({ type: "mousePressed", ...at, button: "left", buttons: 1, clickCount: 1 })
      await mouse({ type: "mouseReleased", ...at, button: "left", buttons: 0, clickCount: 1 })
    }

    await click("Extended")
    if (isOffline) goOffline()
    for (let i = 0; i < 14; i++) await click("Hint")
    await inPage(untilSent, 3)
    await inPage(untilNearlyOutOfSound)
    await click("Keep a copy")
    await afterward(inPage, click)
  })
}

// Notes when each beat really starts and ends.
function watch() {
  window.beats = []
  const start = AudioBufferSourceNode.prototype.start
  AudioBufferSourceNode.prototype.start = function (due) {
    const from = Math.max(due, this.context.currentTime)
    beats.push({ from, to: from + this.buffer.duration, context: this.context })
    start.call(this, due)
  }
}

function bringIntoView(name) {
  page.control(name).scrollIntoView({ block: "nearest", behavior: "instant" })
}

async function untilSent(count) {
  await page.until(() => beats.length >= count)
}

// This is the worst moment for the page to be busy, just before it makes the next beat.
async function untilNearlyOutOfSound() {
  const { to, context } = beats.at(-1)
  await new Promise(resolve => setTimeout(resolve, 1000 * (to - context.currentTime - 0.28)))
}

async function filesWithin(ms) {
  await new Promise(resolve => setTimeout(resolve, ms))
  const described = page.downloads.splice(0).map(async file => {
    const digest = new Uint8Array(await crypto.subtle.digest("SHA-256", await file.arrayBuffer()))
    const sha256 = Array.from(digest, byte => byte.toString(16).padStart(2, "0")).join("")
    return { name: file.name, size: file.size, sha256 }
  })

  return Promise.all(described)
}

function gaps() {
  const silences = beats.slice(1).map((beat, i) => ({ after: i + 1, seconds: beat.from - beats[i].to }))
  return silences.filter(silence => Math.abs(silence.seconds) > 0.0001)
}
