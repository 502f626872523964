#!/usr/bin/env node
// When its tab comes back to the front, the browser gives the focus again to whatever had it. A page
// test's `show` doesn't.
import assert from "node:assert/strict"
import { withPage } from "./chromium.mjs"

await withPage(process.env.SITE, "", async (inPage, { press, touch, resize, visitAnotherTab }) => {
  await resize(390, 800)
  await touch("touchStart", await inPage(() => page.middleOf("Take 1")))
  await touch("touchEnd")
  await inPage(untilMatch, "#scrap-0:focus")
  const { x, y } = await inPage(() => page.middleOf("Take 3"))
  await touch("touchStart", { x, y })
  for (let beats = 1; beats <= 4; beats++) await touch("touchMove", { x: x + 8 * beats, y })
  await touch("touchEnd")
  await inPage(untilMatch, "[aria-label=Undo]:enabled")
  assert.deepEqual(await inPage(chosen), ["Take 3", "beats 8 to 23"])

  await visitAnotherTab()
  assert.deepEqual(await inPage(chosen), ["Take 3", "beats 8 to 23"])

  const [one, three] = [await inPage(drawingOf, "Take 1"), await inPage(drawingOf, "Take 3")]
  await press("Turn around")
  assert(one === (await inPage(drawingOf, "Take 1")), "take 1 should be as it was")
  assert(three !== (await inPage(drawingOf, "Take 3")), "take 3 should have turned")
  console.log("ok: coming back to the tab leaves a scrap selected after a drag by touch")
})

async function untilMatch(selector) {
  await page.until(() => document.querySelector(selector))
}

async function chosen() {
  await page.frames(2)
  return Array.from(document.querySelector(".chosen").children, it => it.textContent)
}

function drawingOf(name) {
  return page.control(name).querySelector(".waveform").getAttribute("d")
}
