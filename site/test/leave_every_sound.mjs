#!/usr/bin/env node
// Whatever is sounding or about to, and however the browser puts the page aside, it comes back silent
// and says what it would after a pause.
import assert from "node:assert/strict"
import { atRest, holdNextSound, interruptedAt, rate } from "./support/recording.mjs"
import { checkSounds, soundsOf, writeNote } from "./support/sounds.mjs"

const waysToGo = {
  left: page => page.leaveFor(200),
  frozen: page => page.freezeFor(200),
}

// A pause would find nothing to stop in these, so they aren't among the other sounds.
const silencesOf = ({ expectShown, press, pressAndHear, run }) => ({
  async "a lullaby that's about to begin"() {
    await run(`(${holdNextSound})()`)
    await press("Play from bar 3, C")
    return interruptedAt(3)
  },
  async "a note that's about to begin"() {
    await run(`(${holdNextSound})(); (${writeNote})()`)
    return atRest
  },
  async "a lullaby that's already interrupted"() {
    await pressAndHear("Play")
    await run("audio.suspend()")
    await expectShown(interruptedAt(1))
    return interruptedAt(1)
  },
  async "a lullaby that can only be watched"() {
    await run(`(${holdNextSound})()`)
    await press("Play")
    await run("audio.suspend().then(letItResume)")
    const warning = "This browser wouldn't make a sound, so you can only watch."
    return { ...atRest, alerts: [warning, ...interruptedAt(1).alerts] }
  },
})

await checkSounds(page => {
  const { expectShown, listen, now, pressAndHear, returnedInSilence, run, shown } = page
  const cases = {}

  for (const [way, go] of Object.entries(waysToGo)) {
    for (const [name, begin] of Object.entries({ ...soundsOf(page), ...silencesOf(page) })) {
      cases[`${name}, ${way}`] = async () => {
        const expected = await begin()
        await go(page)
        await run("window.letItResume?.()")
        assert.ok(await returnedInSilence(), "it came back by itself")
        await expectShown(expected)
      }
    }
  }

  cases["a tab that's merely hidden"] = async () => {
    await page.devtools("Emulation.setFocusEmulationEnabled", { enabled: true })
    await pressAndHear("Play")
    assert.equal(await run("document.hidden"), false)
    await page.devtools("Emulation.setFocusEmulationEnabled", { enabled: false })
    const heard = await listen((await now()) + rate, rate)
    assert.equal(await run("document.hidden"), true)
    assert.ok(heard.some(sample => sample > 0.05), "it went quiet")
    assert.deepEqual((await shown()).buttons, ["Stop", "Listen"])
  }

  return cases
})
