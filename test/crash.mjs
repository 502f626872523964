#!/usr/bin/env node
// Kills the browser soon after some moves, and checks that they're still there when it's reopened.
import assert from "node:assert/strict"
import { setTimeout as sleep } from "node:timers/promises"
import { withPage } from "./chromium.mjs"

// Chromium waits at least five seconds before it writes its local storage to the disk.
const msBeforeCrash = 3000

await withPage(process.env.SITE, "", async (inPage, { press, crash }) => {
  await press("Slide right", 3)
  assert(await inPage(comesToLieAt, "beats 4 to 15"), "take 1 should have moved")
  await sleep(msBeforeCrash)
  await crash()
  assert(await inPage(comesToLieAt, "beats 4 to 15"), "the moves were lost")
  console.log("ok: moves outlast a browser that's killed")
})

function comesToLieAt(span) {
  return page.until(() => page.control("Take 1").ariaValueText === span, 20_000)
}
