#!/usr/bin/env node
// Presses the place where "Add a bar" is, until the tune is as long as it can be, and once more.
import assert from "node:assert/strict"
import { checkAll } from "./support/cases.mjs"
import { firstLullaby, labeled, withScreen } from "./support/screen.mjs"

async function addsBars({ pressRepeatedly, run, scrollTo, startAfresh }, width, top) {
  await startAfresh(width)
  await scrollTo(top)
  const withBars = added => `${firstLullaby}${",C:---".repeat(Math.min(added, 24))}~2~2~1~22~100`
  const saves = await pressRepeatedly(labeled("Add a bar"), 25)
  assert.deepEqual(saves, saves.map((_, press) => withBars(press + 1)))
  const bedtime = await run(`document.querySelector(".bargain .bedtime b").textContent`)
  assert.equal(bedtime, "Bedtime is bar 32")

  const edgeOf = selector => run(`document.querySelector("${selector}").getBoundingClientRect().right`)
  const hidden = (await edgeOf(".measure:last-child")) - (await edgeOf(".roll"))
  assert.ok(hidden < 1, "the strip didn't slide to the new bar")
}

await withScreen(page => checkAll({
  "on a phone": () => addsBars(page, 390, 800),
  "with the page not scrolled": () => addsBars(page, 1280, 0),
}))
