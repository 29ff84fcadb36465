#!/usr/bin/env node
// Whatever is sounding, and however the device pauses it, the page stops and none of that sound comes
// back. This lists every case that fails, and not just the first.
import assert from "node:assert/strict"
import { until } from "./support/chromium.mjs"
import { atRest, holdNextSound, interruptedAt, openRecordedPage } from "./support/recording.mjs"

// Three bars of four seconds each, with a note on every beat.
const evening = "F:AcAc,G:BGBG,C:ecec~0~0~0~3~60"

const page = await openRecordedPage(`/#${evening}`)
const { expectShown, hear, press, pressAndHear, resumesInSilence, run, shown } = page

const asleep = { ...atRest, speech: [] }

const watching = bar => ({
  buttons: ["Stop", "Listen"],
  lit: [`${bar}`],
  speech: [],
  alerts: ["This browser wouldn't make a sound, so you can only watch."],
})

// These three run in the page.
function writeNote() { document.querySelector("#beat-0-1 [data-pitch=f]").click() }

function pickChord() {
  const picker = document.querySelector("[aria-label='Chord of bar 2']")
  picker.value = "g7"
  picker.dispatchEvent(new Event("change", { bubbles: true }))
}

// A phone has its own name for the state, which a script can't bring about.
function interrupt() {
  Object.defineProperty(audio, "state", { value: "interrupted", configurable: true })
  audio.addEventListener("statechange", () => setTimeout(() => delete audio.state), { once: true })
  return audio.suspend()
}

// Each of these starts a sound, and gives what the page should show once that's paused.
const sounds = {
  async "the lullaby"() {
    await pressAndHear("Play")
    return interruptedAt(1)
  },
  async "Listen"() {
    await pressAndHear("Listen")
    return atRest
  },
  async "a note that's written"() {
    await hear("a note", () => run(`(${writeNote})()`))
    return atRest
  },
  async "a chord that's picked"() {
    await hear("a chord", () => run(`(${pickChord})()`))
    return atRest
  },
  async "a lullaby that's fading after Stop"() {
    await pressAndHear("Play")
    await press("Stop")
    return atRest
  },
  async "a lullaby, with another fading under it"() {
    await pressAndHear("Play")
    await pressAndHear("Play from bar 1, F")
    return interruptedAt(1)
  },
  async "a lullaby, with another about to begin"() {
    await pressAndHear("Play")
    await run(`(${holdNextSound})()`)
    await press("Play from bar 1, F")
    return interruptedAt(1)
  },
  async "the last bar"() {
    await pressAndHear("Play from bar 3, C")
    return interruptedAt(3)
  },
  async "the last chord, ringing on after bedtime"() {
    await pressAndHear("Play from bar 3, C")
    await until("bedtime", async () => (await shown()).lit.length == 0)
    return asleep
  },
}

const otherPauses = {
  "a phone's interruption": `(${interrupt})()`,
  "a pause that's over at once": "Promise.all([audio.suspend(), audio.resume()])",
}

const failures = []

async function check(name, steps) {
  await steps().catch(error => failures.push(`${name}: ${error.message}`))
  for (const button of (await shown()).buttons) {
    if (!atRest.buttons.includes(button)) await press(button)
  }
}

try {
  await until("the lullaby to open", () => run(`document.querySelectorAll(".bar").length == 3`))

  for (const [name, begin] of Object.entries(sounds)) {
    await check(name, async () => {
      const expected = await begin()
      await run("audio.suspend()")
      await expectShown(expected)
      await run("window.letItResume?.()")
      assert.ok(await resumesInSilence(), "it came back by itself")
      await expectShown(expected)
    })
  }

  for (const [name, pause] of Object.entries(otherPauses)) {
    await check(name, async () => {
      await pressAndHear("Play")
      await run(pause)
      await expectShown(interruptedAt(1))
      assert.ok(await resumesInSilence(), "it came back by itself")
    })
  }

  await check("a sound that never began", async () => {
    await run(`(${holdNextSound})()`)
    await press("Play")
    await run("audio.suspend().then(letItResume)")
    await expectShown(watching(1))
    assert.ok(await resumesInSilence(), "it began late")
    await run("audio.suspend()")
    await until("the first bar to end", async () => (await shown()).lit[0] != 1)
    await expectShown(watching(2))
  })

  await check("audio that's closed for good", async () => {
    await pressAndHear("Play")
    await run("audio.close()")
    await expectShown(interruptedAt(1))
    await pressAndHear("Play from bar 3, C")
    await run("audio.suspend()")
    await expectShown(interruptedAt(3))
  })
} finally {
  await page.close()
}

assert.ok(failures.length == 0, `${failures.length} cases failed\n${failures.join("\n")}`)
