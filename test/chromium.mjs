// Opens the built site in a headless Chromium, and talks to that by the DevTools protocol.
import { spawn } from "node:child_process"
import { once } from "node:events"
import { mkdtemp, readFile, rm } from "node:fs/promises"
import { createServer } from "node:http"
import { tmpdir } from "node:os"
import { extname, join } from "node:path"

const timeLimitMs = 120_000
const contentTypes = { ".html": "text/html", ".js": "text/javascript", ".css": "text/css" }

const scriptIn = file => readFile(new URL(file, import.meta.url), "utf8")
const pageHelpers = await scriptIn("page.js")

// A prelude that records the page's sound.
export const recorderScript = await scriptIn("recorder.js")

// `prelude` is a script to run after page.js, and before the page's own. Once the page is there,
// `work` is given a function that calls a function in the page, with some arguments, and returns its
// result. It's also given these:
// - `press` focuses and clicks the control that has a name, once or several times.
// - `crash` kills the browser and opens the page again.
// - `mouse` and `touch` send an event as the system would.
// - `resize` sets the window's size.
// - `goOffline` stops the server.
// - `visitAnotherTab` puts another tab in front of the page, and then comes back.
export async function withPage(site, prelude, work) {
  const server = await serve(site)
  const profile = await mkdtemp(join(tmpdir(), "splice-"))
  let browser, closed, send, tab

  async function start() {
    browser = launch(profile)
    closed = once(browser, "close")
    send = connect(browser)
    const { targetId } = await send("Target.createTarget", { url: "about:blank" })
    const { sessionId } = await send("Target.attachToTarget", { targetId, flatten: true })
    tab = (method, params) => send(method, params, sessionId)
    await tab("Page.enable")
    for (const source of [pageHelpers, prelude]) {
      await tab("Page.addScriptToEvaluateOnNewDocument", { source })
    }

    await tab("Page.navigate", { url: `http://127.0.0.1:${server.address().port}/` })
    await inPage(() => page.until(() => document.querySelector("main") !== null))
  }

  async function press(name, times = 1) {
    for (let i = 0; i < times; i++) await inPage(name => page.press(name), name)
  }

  async function crash() {
    browser.kill("SIGKILL")
    await closed
    await start()
  }

  function goOffline() {
    server.close()
    server.closeAllConnections()
  }

  async function visitAnotherTab() {
    // A hidden page has no frames, so `page.until` wouldn't do.
    const untilFocusIs = has =>
      inPage(async has => {
        while (document.hasFocus() !== has) await new Promise(resolve => setTimeout(resolve, 10))
      }, has)

    await send("Target.createTarget", { url: "about:blank" })
    await untilFocusIs(false)
    await tab("Page.bringToFront")
    await untilFocusIs(true)
  }

  const inPage = (task, ...args) => evaluate(tab, `(${task})(...${JSON.stringify(args)})`)
  const mouse = event => tab("Input.dispatchMouseEvent", event)
  const touch = (type, ...touchPoints) => tab("Input.dispatchTouchEvent", { type, touchPoints })
  const resize = (width, height) =>
    tab("Emulation.setDeviceMetricsOverride", { width, height, deviceScaleFactor: 1, mobile: false })

  try {
    await start()
    await work(inPage, { press, crash, mouse, touch, resize, goOffline, visitAnotherTab })
  } finally {
    // Chromium may go before it has answered.
    await Promise.allSettled([send("Browser.close"), closed])
    server.close()
    await rm(profile, { recursive: true, maxRetries: 10 })
  }
}

async function serve(site) {
  const server = createServer(async (request, response) => {
    const { pathname } = new URL(request.url, "http://127.0.0.1")
    const file = join(site, pathname === "/" ? "index.html" : pathname)
    const body = await readFile(file).catch(() => null)
    const type = contentTypes[extname(file)] ?? "application/octet-stream"
    response.writeHead(body ? 200 : 404, { "content-type": type }).end(body)
  })

  await once(server.listen(0, "127.0.0.1"), "listening")
  return server
}

// This follows the same settings as Stet's own page tests.
function launch(profile) {
  const { CHROME, CHROME_PATH, STET_NO_BROWSER_SANDBOX } = process.env
  const flags = [
    "--headless",
    "--remote-debugging-pipe",
    "--disable-background-networking",
    `--user-data-dir=${profile}`,
  ]
  if (STET_NO_BROWSER_SANDBOX === "1") flags.push("--no-sandbox")
  return spawn(CHROME ?? CHROME_PATH ?? "chromium", flags, {
    stdio: ["ignore", "ignore", "ignore", "pipe", "pipe"],
    timeout: timeLimitMs,
  })
}

// Gives a function that sends a command and waits for its answer. A zero byte ends each message.
function connect(browser) {
  const [commands, answers] = browser.stdio.slice(3)
  const waiting = new Map()
  let lastId = 0
  let unread = ""
  answers.setEncoding("utf8").on("data", text => {
    const messages = (unread + text).split("\0")
    unread = messages.pop()
    for (const answer of messages.map(json => JSON.parse(json))) waiting.get(answer.id)?.(answer)
  })

  const stopped = new Promise(resolve => {
    const giveUp = () => resolve({ error: { message: "Chromium stopped, or ran out of time" } })
    browser.on("exit", giveUp)
    commands.on("error", giveUp)
    answers.on("error", giveUp)
  })

  return async (method, params = {}, sessionId) => {
    const id = ++lastId
    const answered = new Promise(resolve => waiting.set(id, resolve))
    commands.write(JSON.stringify({ id, method, params, sessionId }) + "\0")
    const { result, error } = await Promise.race([answered, stopped])
    if (error) throw new Error(`${method}: ${error.message}`)
    return result
  }
}

async function evaluate(tab, expression) {
  const options = { expression, awaitPromise: true, returnByValue: true }
  const { result, exceptionDetails } = await tab("Runtime.evaluate", options)
  if (exceptionDetails) throw new Error(result.description)
  return result.value
}
