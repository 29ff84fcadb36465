#!/usr/bin/env node
// Presses Bear while the first lullaby plays in Chromium. All that reaches the loudspeaker has to be
// the download that's made afterwards, sample for sample, so there's no gap, click or doubled note.
import assert from "node:assert/strict"
import { withRecordedPage } from "./support/recording.mjs"

await withRecordedPage("/", async page => {
  await page.turn("Let the toddler press")
  const started = await page.pressAndHear("Play")
  await page.reach(2)
  await page.press("Bear")
  await page.reach(22)
  assert.equal((await page.barsIn(".token-bear")).length, 4)
  assert.ok(await page.wasHeardAsDownloaded(started), "that isn't what was heard")
})
