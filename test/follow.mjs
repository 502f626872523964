#!/usr/bin/env node
// Follows an Extended in a window with real scroll bars, which a page test doesn't have, and by the
// real speaker's clock.
import assert from "node:assert/strict"
import { recorderScript, withPage } from "./chromium.mjs"

await withPage(process.env.SITE, recorderScript, async (inPage, { press, mouse, resize }) => {
  await resize(390, 800)
  await press("Extended")
  await press("Play tape")
  assert.deepEqual(await inPage(watch), [
    { beat: 1, shows: [1, 31] },
    { beat: 32, shows: [32, 62] },
    { beat: 63, shows: [34, 64] },
  ])
  console.log("ok: the mat jumps twice in an Extended")

  await press("Play from beat 61")
  const { x, y } = await inPage(findScrollBar)
  await mouse({ type: "mousePressed", x, y, button: "left", buttons: 1 })
  await mouse({ type: "mouseMoved", x: x - 200, y, button: "left", buttons: 1 })
  await mouse({ type: "mouseReleased", x: x - 200, y, button: "left", buttons: 0 })
  await inPage(() => page.until(() => document.querySelector(".bench").scrollLeft <= 0))
  assert.deepEqual(await inPage(watch), [{ beat: 61, shows: [1, 31] }])
  console.log("ok: dragging the mat's scroll bar stops it following")
})

// Plays to the end, and gives the beats that show whole at first, and each time that they change.
async function watch() {
  const box = selector => document.querySelector(selector)?.getBoundingClientRect()
  const changes = []
  while (document.querySelector(".tape button").textContent === "Stop") {
    await recorder.listen(0.1)
    const [track, playhead] = [box(".tape .track"), box(".playhead")]
    if (!playhead) continue
    const beatsTo = x => (x - track.left) / playhead.width
    const first = Math.max(1, Math.ceil(beatsTo(box(".tape .margin").right)) + 1)
    const shows = [first, Math.min(64, Math.floor(beatsTo(box(".bench").right)))]
    if (first !== changes.at(-1)?.shows[0]) changes.push({ beat: beatsTo(playhead.right), shows })
  }

  return changes
}

// The mat is scrolled fully right, so its bar's thumb is on the right too.
async function findScrollBar() {
  window.scrollTo({ top: document.body.scrollHeight, behavior: "instant" })
  await page.frames(2)
  const bench = document.querySelector(".bench").getBoundingClientRect()
  return { x: bench.right - 100, y: bench.bottom - 7 }
}
