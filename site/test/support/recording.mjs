// Opens the built page in Chromium, and records what reaches the loudspeaker.
import assert from "node:assert/strict"
import { setTimeout as sleep } from "node:timers/promises"
import { isDeepStrictEqual } from "node:util"
import { until, withPage } from "./chromium.mjs"

export const rate = 24_000

// The first lullaby has three beats to a bar, at 100 a minute.
export const samplesInBar = 1.8 * rate

// A WAV file's samples are rounded to 16 bits.
const rounding = 1 / 32767

// This runs in the page, and puts a recorder between each audio context and its loudspeaker.
function wiretap() {
  // Chromium drops a page that it's keeping for Back if a finalizer comes due, which is up to chance.
  FinalizationRegistry.prototype.register = () => {}

  window.heard = []
  window.AudioContext = class extends AudioContext {
    #tap = new GainNode(this)
    #tapped

    constructor(options) {
      super(options)
      window.audio = this
      window.heardRate = this.sampleRate
      this.#tapped = this.audioWorklet.addModule("/recorder.js").then(() => {
        const recorder = new AudioWorkletNode(this, "recorder")
        let caughtUp
        recorder.port.onmessage = ({ data }) => data.length ? heard.push(...data) : caughtUp(data)
        window.catchUp = () => new Promise(resolve => {
          caughtUp = resolve
          recorder.port.postMessage(null)
        })
        this.#tap.connect(recorder).connect(super.destination)
      })
    }

    // Until the recorder is in place, nothing reaches the loudspeaker, and a sound would start late.
    async resume() { await Promise.all([super.resume(), this.#tapped]) }

    get destination() { return this.#tap }
  }
}

// This runs in the page. The next sound is kept waiting until `letItResume` is called.
export function holdNextSound() {
  const resume = AudioContext.prototype.resume
  AudioContext.prototype.resume = () => {
    AudioContext.prototype.resume = resume
    return new Promise(resolve => window.letItResume = resolve)
  }
}

// It runs on the audio's own clock, so a busy machine makes it lose nothing. It answers a message
// with the time on that clock, in samples, which arrives after all that it has recorded so far.
const recorder = `registerProcessor("recorder", class extends AudioWorkletProcessor {
  constructor() {
    super()
    this.port.onmessage = () => this.port.postMessage(currentFrame)
  }

  process([[samples]]) {
    this.port.postMessage(samples ?? new Float32Array(128))
    return true
  }
})`

// This runs in the page, and reads all that it shows of the playing.
function readScreen() {
  const texts = selector => [...document.querySelectorAll(selector)].map(it => it.textContent)
  return {
    buttons: texts("button").filter(it => ["Play", "Stop", "Listen", "Enough"].includes(it)),
    lit: texts(".bar[aria-current] small, .sounding .number"),
    speech: texts(".speech"),
    alerts: texts(".alert"),
  }
}

// What the page shows when it's stopped.
export const atRest = {
  buttons: ["Play", "Listen"],
  lit: [],
  speech: ["I'm not even tired."],
  alerts: [],
}

export function interruptedAt(bar) {
  return { ...atRest, alerts: [`The sound was interrupted at bar ${bar}. Press that bar to go on.`] }
}

export function holds(whole, part) {
  for (let at = 0; at + part.length <= whole.length; at++) {
    if (part.every((sample, i) => Math.abs(sample - whole[at + i]) <= rounding)) return true
  }

  return false
}

export function withRecordedPage(address, steps) {
  const options = { setup: wiretap, files: { "/recorder.js": recorder } }
  return withPage(address, page => steps(recorded(page)), options)
}

function recorded(page) {
  const now = () => page.run("heard.length")

  async function listen(from, size) {
    await until("the audio to run", async () => (await now()) >= from + size)
    return page.run(`heard.slice(${from}, ${from + size})`)
  }

  // Starts a sound, and gives the moment by which it has begun.
  async function hear(what, start) {
    const before = await now()
    await start()
    await until(what, () => page.run(`heard.slice(${before}).some(it => it > 0.05)`))
    return now()
  }

  const pressAndHear = label => hear(`a sound after "${label}"`, () => page.press(label))

  async function download() {
    await page.press("Download the sound")
    const file = await page.downloaded("lullaby.wav")
    assert.equal(file.readUInt32LE(24), rate)
    const length = (file.length - 44) / 2
    return Array.from({ length }, (_, i) => file.readInt16LE(44 + 2 * i) / 32767)
  }

  // Whether the first playing, which had begun by `started`, is the download that's made now.
  async function wasHeardAsDownloaded(started) {
    const sound = await download()
    return holds(await listen(0, started + sound.length), sound)
  }

  // Resumes the audio as a device does after a call, and listens for a second.
  async function resumesInSilence() {
    await page.run("catchUp()")
    const paused = await now()
    await page.run("audio.resume()")
    return (await listen(paused, rate)).every(sample => sample == 0)
  }

  // Goes to another page in the same tab, and comes back by Back.
  async function leaveFor(ms) {
    await page.run(`window.returnedAt = null; onpageshow = () => returnedAt = audio.currentTime`)
    await page.devtools("Page.navigate", { url: `${page.origin}/moon.svg` })
    await sleep(ms)
    const { entries, currentIndex } = await page.devtools("Page.getNavigationHistory")
    await page.devtools("Page.navigateToHistoryEntry", { entryId: entries[currentIndex - 1].id })
    const isBack = `window.returnedAt !== null && document.querySelector(".bar") != null`
    await until("the page to come back", () => page.run(isBack).catch(() => false))
    assert.ok(await page.run(`"returnedAt" in window`), "the page was loaded afresh")
  }

  // The browser stops the page and its sound, as it may in the background. The tab is then hidden.
  async function freezeFor(ms) {
    await page.run(`document.onresume = () => window.returnedAt = audio.currentTime`)
    await page.devtools("Page.setWebLifecycleState", { state: "frozen" })
    await sleep(ms)
    await page.devtools("Page.setWebLifecycleState", { state: "active" })
  }

  // Listens for a second more, and then to all that has been recorded since the page came back.
  async function returnedInSilence() {
    await page.run("audio.resume()")
    await listen(await now(), rate)
    return page.run(`catchUp().then(frame =>
      heard.slice(Math.round(returnedAt * ${rate}) - frame).every(sample => sample == 0))`)
  }

  const shown = () => page.run(`(${readScreen})()`)

  // The page has a moment to hear of a change, but not long enough for a playing to end by itself.
  async function expectShown(expected) {
    const deadline = Date.now() + 3000
    const isShown = async () => isDeepStrictEqual(await shown(), expected)
    await until("the page", () => Date.now() > deadline || isShown())
    assert.deepEqual(await shown(), expected)
  }

  const reach = bar => until(`bar ${bar}`, async () => (await shown()).lit[0] == bar)

  return {
    ...page, download, expectShown, freezeFor, hear, leaveFor, listen, now, pressAndHear, reach,
    resumesInSilence, returnedInSilence, shown, wasHeardAsDownloaded,
  }
}
