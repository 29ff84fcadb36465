#!/usr/bin/env node
// Presses Story during a verse in Chromium. It has to stall the lullaby and not the verse, and all
// that reaches the loudspeaker has to be the download that's made afterwards.
import assert from "node:assert/strict"
import { holds, openRecordedPage } from "./support/recording.mjs"

// Bar 1 rocks, bars 2 to 4 are a verse, and the lullaby starts in bar 5.
const page = await openRecordedPage("/#F:Ac,G:BG,C:e-~0~1~0~9~100")
const barsIn = box =>
  page.run(`[...document.querySelectorAll("${box} > .bar > small")].map(it => +it.textContent)`)

try {
  await page.turn("Let the toddler press")
  const started = await page.pressAndHear("Play")
  await page.reach(2)
  await page.press("Story")
  await page.reach(9)
  assert.deepEqual(await barsIn(".verse"), [2, 3, 4])
  assert.deepEqual(await barsIn(".token-story"), [7, 8])

  const night = await page.download()
  assert.ok(holds(await page.listen(0, started + night.length), night), "that isn't what was heard")
} finally {
  await page.close()
}
