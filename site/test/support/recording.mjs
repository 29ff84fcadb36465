// Opens the built page in Chromium, and records what reaches the loudspeaker.
import assert from "node:assert/strict"
import { openPage, until } from "./chromium.mjs"

export const rate = 24_000

// A WAV file's samples are rounded to 16 bits.
const rounding = 1 / 32767

// This runs in the page, and puts a recorder between each audio context and its loudspeaker.
function wiretap() {
  window.heard = []
  window.AudioContext = class extends AudioContext {
    #tap = new GainNode(this)

    constructor(options) {
      super(options)
      window.heardRate = this.sampleRate
      this.audioWorklet.addModule("/recorder.js").then(() => {
        const recorder = new AudioWorkletNode(this, "recorder")
        recorder.port.onmessage = ({ data }) => window.heard.push(...data)
        this.#tap.connect(recorder).connect(super.destination)
      })
    }

    get destination() { return this.#tap }
  }
}

// This runs in the page. The next sound is kept waiting until `letItResume` is called.
export function holdNextSound() {
  const resume = AudioContext.prototype.resume
  AudioContext.prototype.resume = () => {
    AudioContext.prototype.resume = resume
    return new Promise(resolve => window.letItResume = resolve)
  }
}

// It runs on the audio's own clock, so a busy machine makes it lose nothing.
const recorder = `registerProcessor("recorder", class extends AudioWorkletProcessor {
  process([[samples]]) {
    this.port.postMessage(samples ?? new Float32Array(128))
    return true
  }
})`

export function holds(whole, part) {
  for (let at = 0; at + part.length <= whole.length; at++) {
    if (part.every((sample, i) => Math.abs(sample - whole[at + i]) <= rounding)) return true
  }

  return false
}

export async function openRecordedPage(address) {
  const page = await openPage(address, { setup: wiretap, files: { "/recorder.js": recorder } })

  const now = () => page.run("heard.length")

  async function listen(from, size) {
    await until("the audio to run", async () => (await now()) >= from + size)
    return page.run(`heard.slice(${from}, ${from + size})`)
  }

  // Presses a button, and gives the moment by which its sound has begun.
  async function pressAndHear(label) {
    const pressed = await now()
    await page.press(label)
    const isHeard = () => page.run(`heard.slice(${pressed}).some(it => it > 0.05)`)
    await until(`a sound after "${label}"`, isHeard)
    return now()
  }

  async function download() {
    await page.press("Download the sound")
    const file = await page.downloaded("lullaby.wav")
    assert.equal(file.readUInt32LE(24), rate)
    const length = (file.length - 44) / 2
    return Array.from({ length }, (_, i) => file.readInt16LE(44 + 2 * i) / 32767)
  }

  return { ...page, download, listen, now, pressAndHear }
}
