#!/usr/bin/env node
// Plays the built page in Chromium, and records what reaches the loudspeaker. The page tests have a
// fake in place of speaker.stet, so this is what shows that the page really makes a sound.
import assert from "node:assert/strict"
import { until } from "./support/chromium.mjs"
import { holdNextSound, holds, withRecordedPage, rate } from "./support/recording.mjs"

// Five bars of a second each, of which two are a detour.
const evening = "F:Ac,G:BG,C:e-~1~0~0~5~120"

// This runs in the page, and times how long the first bar stays lit once its sound may begin.
function resumeAndTimeFirstBar() {
  const start = performance.now()
  new MutationObserver(() => window.firstBarMs ??= performance.now() - start)
    .observe(document.getElementById("bar-0"), { attributeFilter: ["aria-current"] })
  letItResume()
}

await withRecordedPage(`/#${evening}`, async page => {
  const { download, listen, now, pressAndHear } = page
  await until("the lullaby to open", async () => (await page.texts(".bar")).length == 5)
  const lullaby = await download()
  assert.ok(lullaby.length > 7 * rate && lullaby.some(sample => sample > 0.1))

  await pressAndHear("Play")
  assert.equal(await page.run("heardRate"), rate)
  await page.press("Stop")
  const afterStop = await listen((await now()) + rate, rate / 2)
  assert.ok(afterStop.every(sample => sample == 0), "Stop didn't silence it")

  await page.run(`(${holdNextSound})()`)
  await page.press("Play")
  await page.press("Stop")
  await page.run("letItResume()")
  const afterQuickStop = await listen(await now(), rate)
  assert.ok(afterQuickStop.every(sample => sample == 0), "it began to play after Stop")

  const beforePlay = await now()
  const started = await pressAndHear("Play")
  const played = await listen(beforePlay, started - beforePlay + lullaby.length)
  assert.ok(holds(played, lullaby), "what was played isn't the download, sample for sample")

  await page.run(`(${holdNextSound})()`)
  await page.press("Play")
  await listen(await now(), rate)
  await page.run(`(${resumeAndTimeFirstBar})()`)
  await until("the second bar", () => page.run("window.firstBarMs != null"))
  assert.ok(await page.run("firstBarMs") > 900, "the diagram ran ahead of a sound that started late")

  // The first playing has a second to fade out, and after that only the second may be heard.
  await pressAndHear("Play from bar 2, G")
  const beforeRestart = await now()
  await page.press("Play from bar 1, F")
  const restarted = await listen(beforeRestart, lullaby.length + rate)
  assert.ok(holds(restarted, lullaby.slice(rate, 3 * rate)), "two playings were heard at once")
})
