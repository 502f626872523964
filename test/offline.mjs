#!/usr/bin/env node
// Offline, the page can't fetch the worker that makes a copy. A page test always has its worker.
import assert from "node:assert/strict"
import { readFile } from "node:fs/promises"
import { withPage } from "./chromium.mjs"

const prelude = await readFile(new URL("recorder.js", import.meta.url), "utf8")

assert((await copyOfJingle(true)) === (await copyOfJingle(false)), "the files should be the same")
console.log("ok: a copy can be kept offline")

async function copyOfJingle(isOffline) {
  let file
  await withPage(process.env.SITE, prelude, async (inPage, { goOffline }) => {
    const press = name => inPage(name => recorder.press(name), name)
    for (let i = 0; i < 6; i++) await press("Hint")
    if (isOffline) goOffline()
    await press("Stop")
    await press("Keep a copy")
    file = await inPage(() => recorder.downloaded())
  })

  return file
}
