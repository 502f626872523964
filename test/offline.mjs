#!/usr/bin/env node
// Offline, the page can't fetch the worker that makes a copy. A page test always has its worker.
import assert from "node:assert/strict"
import { recorderScript, withPage } from "./chromium.mjs"

assert((await copyOfJingle(true)) === (await copyOfJingle(false)), "the files should be the same")
console.log("ok: a copy can be kept offline")

async function copyOfJingle(isOffline) {
  let file
  await withPage(process.env.SITE, recorderScript, async (inPage, { press, goOffline }) => {
    await press("Hint", 6)
    if (isOffline) goOffline()
    await press("Stop")
    await press("Keep a copy")
    file = await inPage(() => recorder.downloaded())
  })

  return file
}
