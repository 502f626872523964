// Runs in the page before its own script, and records what would reach the loudspeakers.
//
// The page's AudioContext becomes an offline one, so Chromium renders the page's real buffers, nodes
// and start times, but into memory. Its clock and the page's timers move only when the test says,
// and together, so a slow machine records just what a fast one does.
{
  const longestSeconds = 60

  // Web Audio can pause only between blocks of 128 samples.
  const samplesPerStep = 5 * 128

  let context, rendering
  let isAwake = false
  let rendered = 0
  let clockMs = 0
  let lastTimer = 0
  const timers = new Map()

  window.AudioContext = class extends OfflineAudioContext {
    constructor({ sampleRate = 48_000 } = {}) {
      if (context) throw new Error("the page made a second AudioContext")
      super(2, longestSeconds * sampleRate, sampleRate)
      context = this
    }

    // As on a phone, nothing plays until the page asks for it.
    async resume() {
      isAwake = true
    }
  }

  window.setTimeout = (run, ms = 0) => {
    timers.set(++lastTimer, { run, dueMs: clockMs + ms })
    return lastTimer
  }

  window.clearTimeout = id => timers.delete(id)

  async function step() {
    if (!isAwake) throw new Error("the page didn't wake its AudioContext")
    rendered += samplesPerStep

    // The time is rounded up to a block, so half a sample less is safe from a float's error.
    const paused = context.suspend((rendered - 0.5) / context.sampleRate)
    carryOn()
    await paused
    clockMs += (1000 * samplesPerStep) / context.sampleRate
  }

  async function runTimers() {
    for (const [id, timer] of [...timers]) {
      if (timer.dueMs <= clockMs && timers.delete(id)) timer.run()
    }

    await page.settle()
  }

  function carryOn() {
    if (rendering) OfflineAudioContext.prototype.resume.call(context)
    else rendering = context.startRendering()
  }

  window.recorder = {
    // Lets time pass, and says which samples of the recording that covered. A page that's busy
    // runs no timers until the end.
    async listen(seconds, isBusy) {
      const from = rendered
      const untilMs = clockMs + 1000 * seconds
      while (clockMs < untilMs) {
        await step()
        if (!isBusy || clockMs >= untilMs) await runTimers()
      }

      return { from, to: rendered }
    },

    // Suspends the sound, as a phone call would.
    interrupt() {
      isAwake = false
    },

    // Ends the recording, and gives each ear's samples as floats, in base64.
    async finish() {
      carryOn()
      const sound = await rendering
      const ears = [0, 1].map(ear => new Blob([sound.getChannelData(ear).subarray(0, rendered)]))
      return { sampleRate: sound.sampleRate, ears: await Promise.all(ears.map(base64)) }
    },

    // Waits for the first download, and gives it in base64.
    downloaded: () => page.until(() => page.downloads[0]).then(base64),
  }

  function base64(blob) {
    const reader = new FileReader()
    reader.readAsDataURL(blob)
    return new Promise(resolve => (reader.onload = () => resolve(reader.result.split(",")[1])))
  }
}
