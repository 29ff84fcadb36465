#!/usr/bin/env node
// Presses Story during a verse in Chromium. It has to stall the lullaby and not the verse, and all
// that reaches the loudspeaker has to be the download that's made afterwards.
import assert from "node:assert/strict"
import { withRecordedPage } from "./support/recording.mjs"

// Bar 1 rocks, bars 2 to 4 are a verse, and the lullaby starts in bar 5.
await withRecordedPage("/#F:Ac,G:BG,C:e-~0~1~0~9~100", async page => {
  await page.turn("Let the toddler press")
  const started = await page.pressAndHear("Play")
  await page.reach(2)
  await page.press("Story")
  await page.reach(9)
  assert.deepEqual(await page.barsIn(".verse"), [2, 3, 4])
  assert.deepEqual(await page.barsIn(".token-story"), [7, 8])
  assert.ok(await page.wasHeardAsDownloaded(started), "that isn't what was heard")
})
