#!/usr/bin/env node
// Presses the toddler's buttons at awkward moments, and compares what's heard with the download.
import assert from "node:assert/strict"
import { checkAll } from "./support/cases.mjs"
import { until } from "./support/chromium.mjs"
import { holdNextSound, holds, interruptedAt, rate, withRecordedPage } from "./support/recording.mjs"

// This runs in the page. It presses a button so long after a bar lights up, and is busy for the last
// `busyMs` of that, so that the diagram falls behind the sound.
async function clickInBar(label, bar, afterMs, busyMs) {
  const sleep = ms => new Promise(resolve => setTimeout(resolve, ms))
  while (document.querySelector(".bar[aria-current] small").textContent < bar) await sleep(2)
  const due = performance.now() + afterMs
  await sleep(afterMs - busyMs)
  while (performance.now() < due);
  document.querySelector(`button[aria-label=${label}]`).click()
}

const pressInBar = (page, label, bar, afterMs, busyMs = 0) =>
  page.run(`(${clickInBar})("${label}", ${bar}, ${afterMs}, ${busyMs})`)

// Its bars last 908 ms, which is the least they can. All but three of them wait.
const quickest = "F:Ac,G:BG,C:e-~1~2~1~12~132"

const quickestNight = () => withRecordedPage(`/#${quickest}`, async page => {
  await page.turn("Let the toddler press")

  // The first press comes before the sound has begun, the second on a bar line, and the third when
  // the bar that's lit is already over.
  await page.run(`(${holdNextSound})()`)
  await page.press("Play")
  await page.press("Story")
  await until("the recorder", () => page.run("window.catchUp != null"))
  const started = await page.hear("the night", () => page.run("letItResume()"))
  await pressInBar(page, "Story", 4, 890)
  await pressInBar(page, "Water", 7, 1100, 1000)
  await page.reach(12)
  assert.equal((await page.barsIn(".token-story")).length, 3)
  assert.equal((await page.barsIn(".token-water")).length, 2)
  assert.ok(await page.wasHeardAsDownloaded(started), "a press left a seam")

  await page.press("Play")
  await page.press("Stop")
  const stopped = await page.listen((await page.now()) + rate, rate)
  assert.ok(stopped.every(sample => sample == 0), "Stop didn't silence the bars that were to come")

  // In the download, bar 1 rings on for a while. From bar 8 the two have to be the same.
  const again = await page.now()
  const restarted = await page.pressAndHear("Play from bar 2, G")
  await pressInBar(page, "Bear", 7, 100)
  const rest = (await page.download()).slice(7 * 0.908 * rate)
  const heard = await page.listen(again, restarted - again + 6 * 0.908 * rate + rest.length)
  assert.ok((await page.barsIn(".token-bear")).length > 0)
  assert.ok(holds(heard, rest), "a press went astray in a night that was played from bar 2")

  await page.pressAndHear("Play")
  await page.press("Water")
  await page.reach(2)
  await page.run("audio.suspend()")
  await page.expectShown(interruptedAt(2))
  assert.ok(await page.resumesInSilence(), "the night came back by itself")
})

// It lasts 5:20, which is the most that a night can.
const longest = `${"F:AGFA,C:C---,".repeat(15)}G:DEFG,C:C---~4~4~4~80~60`

// A press still counts in its own bar until the last half second.
const longestNight = () => withRecordedPage(`/#${longest}`, async page => {
  await page.turn("Let the toddler press")
  const rocking = (await page.barsIn(".rocking")).length
  const started = await page.pressAndHear(`Play from bar ${rocking}, C`)
  await pressInBar(page, "Water", rocking + 1, 3450)
  await page.reach(rocking + 2)
  assert.deepEqual(await page.barsIn(".token-water"), [rocking + 2, rocking + 3])
  const heard = await page.listen(0, started + 12 * rate)
  const detour = (await page.download()).slice((rocking + 1) * 4 * rate).slice(0, 4 * rate)
  assert.ok(holds(heard, detour), "the detour wasn't heard whole")
})

await checkAll({ "the quickest night": quickestNight, "the longest night": longestNight })
