#!/usr/bin/env node
// If a menu opens during a drag, the page isn't told when the button is let go. The next thing that
// it hears is a move with no button down, which a page test has no step for.
import assert from "node:assert/strict"
import { withPage } from "./chromium.mjs"

await withPage(process.env.SITE, "", async (inPage, { mouse }) => {
  const { x, y, beatWidth } = await inPage(measureTakeOne)
  const along = beats => ({ x: x + beats * beatWidth, y })

  await mouse({ type: "mousePressed", ...along(0), button: "left", buttons: 1 })
  await mouse({ type: "mouseMoved", ...along(2), button: "left", buttons: 1 })
  assert.equal(await inPage(spanOfTakeOne), "beats 3 to 14")

  await mouse({ type: "mouseMoved", ...along(5), button: "none", buttons: 0 })
  assert.equal(await inPage(spanOfTakeOne), "beats 1 to 12")
  console.log("ok: a drag whose release is lost puts the scrap back")
})

async function measureTakeOne() {
  const scrap = page.control("Take 1")
  scrap.scrollIntoView({ block: "start", behavior: "instant" })
  return { ...(await page.middleOf("Take 1")), beatWidth: scrap.getBoundingClientRect().width / 12 }
}

async function spanOfTakeOne() {
  await page.frames(2)
  return page.control("Take 1").ariaValueText
}
