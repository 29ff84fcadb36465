#!/usr/bin/env node
// Whatever is sounding, and however the device pauses it, the page stops and none of that sound comes
// back.
import assert from "node:assert/strict"
import { until } from "./support/chromium.mjs"
import { holdNextSound, interruptedAt } from "./support/recording.mjs"
import { checkSounds, soundsOf } from "./support/sounds.mjs"

const watching = bar => ({
  buttons: ["Stop", "Listen"],
  lit: [`${bar}`],
  speech: [],
  alerts: ["This browser wouldn't make a sound, so you can only watch."],
})

// This runs in the page. A phone has its own name for the state, which a script can't bring about.
function interrupt() {
  Object.defineProperty(audio, "state", { value: "interrupted", configurable: true })
  audio.addEventListener("statechange", () => setTimeout(() => delete audio.state), { once: true })
  return audio.suspend()
}

const otherPauses = {
  "a phone's interruption": `(${interrupt})()`,
  "a pause that's over at once": "Promise.all([audio.suspend(), audio.resume()])",
}

await checkSounds(page => {
  const { expectShown, press, pressAndHear, resumesInSilence, run, shown } = page
  const cases = {}

  for (const [name, begin] of Object.entries(soundsOf(page))) {
    cases[name] = async () => {
      const expected = await begin()
      await run("audio.suspend()")
      await expectShown(expected)
      await run("window.letItResume?.()")
      assert.ok(await resumesInSilence(), "it came back by itself")
      await expectShown(expected)
    }
  }

  for (const [name, pause] of Object.entries(otherPauses)) {
    cases[name] = async () => {
      await pressAndHear("Play")
      await run(pause)
      await expectShown(interruptedAt(1))
      assert.ok(await resumesInSilence(), "it came back by itself")
    }
  }

  cases["a sound that never began"] = async () => {
    await run(`(${holdNextSound})()`)
    await press("Play")
    await run("audio.suspend().then(letItResume)")
    await expectShown(watching(1))
    assert.ok(await resumesInSilence(), "it began late")
    await run("audio.suspend()")
    await until("the first bar to end", async () => (await shown()).lit[0] != 1)
    await expectShown(watching(2))
  }

  cases["audio that's closed for good"] = async () => {
    await pressAndHear("Play")
    await run("audio.close()")
    await expectShown(interruptedAt(1))
    await pressAndHear("Play from bar 3, C")
    await run("audio.suspend()")
    await expectShown(interruptedAt(3))
  }

  return cases
})
