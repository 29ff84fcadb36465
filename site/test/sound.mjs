#!/usr/bin/env node
// Plays the built page in Chromium, and records what reaches the loudspeaker. The page tests have a
// fake in place of speaker.stet, so this is what shows that the page really makes a sound.
import assert from "node:assert/strict"
import { openPage, until } from "./support/chromium.mjs"

// Five bars of a second each, of which two are a detour.
const evening = "F:Ac,G:BG,C:e-~1~0~0~5~120"
const rate = 24_000

// A WAV file's samples are rounded to 16 bits.
const rounding = 1 / 32767

// This runs in the page, and puts a recorder between each audio context and its loudspeaker.
function wiretap() {
  window.heard = []
  window.AudioContext = class extends AudioContext {
    #tap = new GainNode(this)

    constructor(options) {
      super(options)
      window.heardRate = this.sampleRate
      this.audioWorklet.addModule("/recorder.js").then(() => {
        const recorder = new AudioWorkletNode(this, "recorder")
        recorder.port.onmessage = ({ data }) => window.heard.push(...data)
        this.#tap.connect(recorder).connect(super.destination)
      })
    }

    get destination() { return this.#tap }
  }
}

// This runs in the page. The next sound is kept waiting until `letItResume` is called.
function holdNextSound() {
  const resume = AudioContext.prototype.resume
  AudioContext.prototype.resume = () => {
    AudioContext.prototype.resume = resume
    return new Promise(resolve => window.letItResume = resolve)
  }
}

// This runs in the page, and times how long the first bar stays lit once its sound may begin.
function resumeAndTimeFirstBar() {
  const start = performance.now()
  new MutationObserver(() => window.firstBarMs ??= performance.now() - start)
    .observe(document.getElementById("bar-0"), { attributeFilter: ["aria-current"] })
  letItResume()
}

// It runs on the audio's own clock, so a busy machine makes it lose nothing.
const recorder = `registerProcessor("recorder", class extends AudioWorkletProcessor {
  process([[samples]]) {
    this.port.postMessage(samples ?? new Float32Array(128))
    return true
  }
})`

const page = await openPage(`/#${evening}`, { setup: wiretap, files: { "/recorder.js": recorder } })

const now = () => page.run("heard.length")

async function listen(from, size) {
  await until("the audio to run", async () => (await now()) >= from + size)
  return page.run(`heard.slice(${from}, ${from + size})`)
}

// Presses a button, and gives the moment by which its sound has begun.
async function pressAndHear(label) {
  const pressed = await now()
  await page.press(label)
  const isHeard = () => page.run(`heard.slice(${pressed}).some(it => it > 0.05)`)
  await until(`a sound after "${label}"`, isHeard)
  return now()
}

function holds(whole, part) {
  for (let at = 0; at + part.length <= whole.length; at++) {
    if (part.every((sample, i) => Math.abs(sample - whole[at + i]) <= rounding)) return true
  }

  return false
}

async function download() {
  await page.press("Download the sound")
  const file = await page.downloaded("lullaby.wav")
  assert.equal(file.readUInt32LE(24), rate)
  const length = (file.length - 44) / 2
  return Array.from({ length }, (_, i) => file.readInt16LE(44 + 2 * i) / 32767)
}

try {
  await until("the lullaby to open", () => page.run(`document.querySelectorAll(".bar").length == 5`))
  const lullaby = await download()
  assert.ok(lullaby.length > 7 * rate && lullaby.some(sample => sample > 0.1))

  await pressAndHear("Play")
  assert.equal(await page.run("heardRate"), rate)
  await page.press("Stop")
  const afterStop = await listen((await now()) + rate, rate / 2)
  assert.ok(afterStop.every(sample => sample == 0), "Stop didn't silence it")

  await page.run(`(${holdNextSound})()`)
  await page.press("Play")
  await page.press("Stop")
  await page.run("letItResume()")
  const afterQuickStop = await listen(await now(), rate)
  assert.ok(afterQuickStop.every(sample => sample == 0), "it began to play after Stop")

  const beforePlay = await now()
  const started = await pressAndHear("Play")
  const played = await listen(beforePlay, started - beforePlay + lullaby.length)
  assert.ok(holds(played, lullaby), "what was played isn't the download, sample for sample")

  await page.run(`(${holdNextSound})()`)
  await page.press("Play")
  await listen(await now(), rate)
  await page.run(`(${resumeAndTimeFirstBar})()`)
  await until("the second bar", () => page.run("window.firstBarMs != null"))
  assert.ok(await page.run("firstBarMs") > 900, "the diagram ran ahead of a sound that started late")

  // The first playing has a second to fade out, and after that only the second may be heard.
  await pressAndHear("Play from bar 2, G")
  const beforeRestart = await now()
  await page.press("Play from bar 1, F")
  const restarted = await listen(beforeRestart, lullaby.length + rate)
  assert.ok(holds(restarted, lullaby.slice(rate, 3 * rate)), "two playings were heard at once")
} finally {
  await page.close()
}
