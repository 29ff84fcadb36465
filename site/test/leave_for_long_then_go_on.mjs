#!/usr/bin/env node
// Leaves for another page while the first lullaby plays, and comes back by Back. Each case has a
// browser of its own, so that they can be away at the same time.
import assert from "node:assert/strict"
import { setTimeout as sleep } from "node:timers/promises"
import { checkAll } from "./support/cases.mjs"
import {
  atRest, holds, interruptedAt, rate, samplesInBar, withRecordedPage,
} from "./support/recording.mjs"

async function leaveInBar3(page, seconds) {
  await page.reach(3)
  await sleep(500)
  await page.leaveFor(seconds * 1000)
}

async function expectStopped(page, shown) {
  assert.ok(await page.returnedInSilence(), "it came back by itself")
  await page.expectShown(shown)
}

const lullaby = seconds => withRecordedPage("/", async page => {
  await page.press("Play")
  await leaveInBar3(page, seconds)
  await expectStopped(page, interruptedAt(3))

  const pressed = await page.now()
  await page.pressAndHear("Play from bar 3, G7")
  assert.deepEqual((await page.shown()).lit, ["3"])
  if (seconds > 11) return

  // In the download, the bars before 3 ring on for a while. In bar 6 the two have to be the same.
  await page.reach(7)
  const lit = await page.now()
  const bar6 = (await page.download()).slice(5 * samplesInBar, 6 * samplesInBar)
  const heard = await page.listen(pressed, lit - pressed + rate)
  assert.ok(holds(heard.slice(-samplesInBar - 2 * rate), bar6), "bar 7 wasn't lit as bar 6 ended")
})

const listen = () => withRecordedPage("/", async page => {
  await page.pressAndHear("Listen")
  await page.leaveFor(11_000)
  await expectStopped(page, atRest)
})

const night = () => withRecordedPage("/", async page => {
  await page.turn("Let the toddler press")
  await page.press("Play")
  await page.press("Bear")
  await leaveInBar3(page, 45)
  await expectStopped(page, interruptedAt(3))
  assert.deepEqual(await page.barsIn(".token-bear"), [4, 5, 6, 7])
  assert.deepEqual(await page.texts(".token-bear > .bar > b"), ["F", "F", "G7", "G7"])
  assert.deepEqual(await page.texts(".hand"), ["2 in hand", "2 in hand", "0 in hand"])
  assert.deepEqual(await page.texts(".refused"), [])
})

await checkAll({
  "45 seconds away": () => lullaby(45),
  "a night, 45 seconds away": night,
  "11 seconds away": () => lullaby(11),
  "Listen": listen,
}, { atOnce: true })
