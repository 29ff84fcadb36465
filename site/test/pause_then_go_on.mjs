#!/usr/bin/env node
// Pauses the first lullaby's audio in Chromium, as a phone may for a call, and then goes on with it.
import assert from "node:assert/strict"
import {
  atRest, holds, interruptedAt, rate, samplesInBar, withRecordedPage,
} from "./support/recording.mjs"

await withRecordedPage("/", async page => {
  const { download, expectShown, listen, now, pressAndHear, reach, resumesInSilence, shown } = page
  const lullaby = await download()

  await pressAndHear("Play")
  await reach(3)
  await page.run("audio.suspend()")
  await expectShown(interruptedAt(3))
  assert.ok(await resumesInSilence(), "the lullaby came back by itself")
  await expectShown(interruptedAt(3))

  await pressAndHear("Listen")
  await page.run("audio.suspend()")
  await expectShown(atRest)
  assert.ok(await resumesInSilence(), "the tune came back by itself")

  await pressAndHear("Play from bar 11, G7")
  await page.run("audio.suspend()")
  await expectShown(interruptedAt(11))
  const paused = await now()
  await page.press("Play from bar 11, G7")
  await reach(11)
  assert.deepEqual((await shown()).alerts, [])
  await reach(22)

  // In the download, the bars before 11 ring on for a while. From bar 14 the two have to be the same.
  const played = await listen(paused, lullaby.length - 10 * samplesInBar + rate)
  const isOnePlaying = holds(played.slice(3 * samplesInBar), lullaby.slice(13 * samplesInBar))
  assert.ok(isOnePlaying, "what was heard isn't one playing from bar 11")
})
