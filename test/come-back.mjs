#!/usr/bin/env node
// When its tab comes back to the front, the browser gives the focus again to whatever had it. A page
// test's `show` doesn't.
import assert from "node:assert/strict"
import { withPage } from "./chromium.mjs"

await withPage(process.env.SITE, "", async (inPage, { touch, resize, visitAnotherTab }) => {
  async function tap(selector) {
    await touch("touchStart", await inPage(middleOf, selector))
    await touch("touchEnd")
  }

  await resize(390, 800)
  await tap("#scrap-0")
  await inPage(untilMatch, "#scrap-0:focus")
  const { x, y } = await inPage(middleOf, "#scrap-2")
  await touch("touchStart", { x, y })
  for (let beats = 1; beats <= 4; beats++) await touch("touchMove", { x: x + 8 * beats, y })
  await touch("touchEnd")
  await inPage(untilMatch, "[aria-label=Undo]:enabled")
  assert.deepEqual(await inPage(chosen), ["Take 3", "beats 8 to 23"])

  await visitAnotherTab()
  assert.deepEqual(await inPage(chosen), ["Take 3", "beats 8 to 23"])

  const [one, three] = [await inPage(drawingOf, "#scrap-0"), await inPage(drawingOf, "#scrap-2")]
  await inPage(turnAround)
  assert(one === (await inPage(drawingOf, "#scrap-0")), "take 1 should be as it was")
  assert(three !== (await inPage(drawingOf, "#scrap-2")), "take 3 should have turned")
  console.log("ok: coming back to the tab leaves a scrap selected after a drag by touch")
})

async function middleOf(selector) {
  while (!document.querySelector(selector)) await new Promise(requestAnimationFrame)
  await new Promise(requestAnimationFrame)
  const box = document.querySelector(selector).getBoundingClientRect()
  return { x: box.x + box.width / 2, y: box.y + box.height / 2 }
}

async function untilMatch(selector) {
  while (!document.querySelector(selector)) await new Promise(requestAnimationFrame)
}

async function chosen() {
  await new Promise(requestAnimationFrame)
  await new Promise(requestAnimationFrame)
  return Array.from(document.querySelector(".chosen").children, it => it.textContent)
}

async function turnAround() {
  const tools = [...document.querySelectorAll(".tools button")]
  tools.find(it => it.textContent === "Turn around").click()
  await new Promise(requestAnimationFrame)
}

function drawingOf(selector) {
  return document.querySelector(`${selector} .waveform`).getAttribute("d")
}
