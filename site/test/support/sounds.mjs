// Opens a recorded page, and has every kind of sound that it can make, for a test to cut short.
import assert from "node:assert/strict"
import { until } from "./chromium.mjs"
import { atRest, holdNextSound, interruptedAt, openRecordedPage } from "./recording.mjs"

// Three bars of four seconds each, with a note on every beat.
const evening = "F:AcAc,G:BGBG,C:ecec~0~0~0~3~60"

export const page = await openRecordedPage(`/#${evening}`)
const { hear, press, pressAndHear, run, shown } = page

const asleep = { ...atRest, speech: [] }

// These two run in the page.
export function writeNote() { document.querySelector("#beat-0-1 [data-pitch=f]").click() }

function pickChord() {
  const picker = document.querySelector("[aria-label='Chord of bar 2']")
  picker.value = "g7"
  picker.dispatchEvent(new Event("change", { bubbles: true }))
}

// Each of these starts a sound, and gives what the page should show once that's paused.
export const sounds = {
  async "the lullaby"() {
    await pressAndHear("Play")
    return interruptedAt(1)
  },
  async "Listen"() {
    await pressAndHear("Listen")
    return atRest
  },
  async "a note that's written"() {
    await hear("a note", () => run(`(${writeNote})()`))
    return atRest
  },
  async "a chord that's picked"() {
    await hear("a chord", () => run(`(${pickChord})()`))
    return atRest
  },
  async "a lullaby that's fading after Stop"() {
    await pressAndHear("Play")
    await press("Stop")
    return atRest
  },
  async "a lullaby, with another fading under it"() {
    await pressAndHear("Play")
    await pressAndHear("Play from bar 1, F")
    return interruptedAt(1)
  },
  async "a lullaby, with another about to begin"() {
    await pressAndHear("Play")
    await run(`(${holdNextSound})()`)
    await press("Play from bar 1, F")
    return interruptedAt(1)
  },
  async "the last bar"() {
    await pressAndHear("Play from bar 3, C")
    return interruptedAt(3)
  },
  async "the last chord, ringing on after bedtime"() {
    await pressAndHear("Play from bar 3, C")
    await until("bedtime", async () => (await shown()).lit.length == 0)
    return asleep
  },
}

const failures = []

export async function check(name, steps) {
  await steps().catch(error => failures.push(`${name}: ${error.message}`))
  for (const button of (await shown()).buttons) {
    if (!atRest.buttons.includes(button)) await press(button)
  }
}

// Runs the checks, closes the page, and then lists every one that failed.
export async function report(checks) {
  try {
    await until("the lullaby to open", () => run(`document.querySelectorAll(".bar").length == 3`))
    await checks()
  } finally {
    await page.close()
  }

  assert.ok(failures.length == 0, `${failures.length} cases failed\n${failures.join("\n")}`)
}
