#!/usr/bin/env node
// Presses Bear while the first lullaby plays in Chromium. All that reaches the loudspeaker has to be
// the download that's made afterwards, sample for sample, so there's no gap, click or doubled note.
import assert from "node:assert/strict"
import { holds, openRecordedPage } from "./support/recording.mjs"

const page = await openRecordedPage("/")

try {
  await page.turn("Let the toddler press")
  const started = await page.pressAndHear("Play")
  await page.reach(2)
  await page.press("Bear")
  await page.reach(22)
  assert.equal(await page.run(`document.querySelectorAll(".token-bear > .bar").length`), 4)

  const night = await page.download()
  assert.ok(holds(await page.listen(0, started + night.length), night), "that isn't what was heard")
} finally {
  await page.close()
}
