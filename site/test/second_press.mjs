#!/usr/bin/env node
// Presses one place on the screen several times, and reads what each press saved.
import assert from "node:assert/strict"
import { checkAll, firstLullaby, hole, labeled, openScreen } from "./support/screen.mjs"

const page = await openScreen()
const { pressRepeatedly, run, scrollTo, startAfresh } = page

const saved = (tune, tokens = "2~2~1") => `${tune}~${tokens}~22~100`

const withBar4 = notes => saved(firstLullaby.replace("C:E--", `C:${notes}`))

async function togglesNotes(top) {
  await startAfresh(1280)
  await scrollTo(top)
  assert.deepEqual(await pressRepeatedly(hole(4, 1, "e"), 2), ["---", "E--"].map(withBar4))
  assert.deepEqual(await pressRepeatedly(hole(4, 2, "g"), 2), ["EG-", "E--"].map(withBar4))
}

async function addsBars(width, top) {
  await startAfresh(width)
  await scrollTo(top)
  const withBars = added => saved(firstLullaby + ",C:---".repeat(Math.min(added, 24)))
  const saves = await pressRepeatedly(labeled("Add a bar"), 25)
  assert.deepEqual(saves, saves.map((_, press) => withBars(press + 1)))
  assert.equal(await run(`document.querySelector(".bedtime b").textContent`), "Bedtime is bar 32")
  const edgeOf = selector => run(`document.querySelector("${selector}").getBoundingClientRect().right`)
  const hidden = (await edgeOf(".measure:last-child")) - (await edgeOf(".roll"))
  assert.ok(hidden < 1, "the strip didn't slide to the new bar")
}

await checkAll(page, {
  "a spot, with the page scrolled down": () => togglesNotes(500),
  "a spot, with the page scrolled to its end": () => togglesNotes(9999),
  async "Remove the last bar"() {
    await startAfresh(390)
    await scrollTo(700)
    const saves = await pressRepeatedly(labeled("Remove the last bar"), 2)
    assert.equal(saves[1], saved("C:E-G,F:A-c,G7:BGF,C:E--,Am:EAc,C:A-F"))
  },
  async "Give a story token"() {
    await startAfresh(390)
    await scrollTo(300)
    const saves = await pressRepeatedly(labeled("Give a story token"), 3)
    assert.equal(saves[2], saved(firstLullaby, "2~4~1"))
  },
  "Add a bar, on a phone": () => addsBars(390, 800),
  "Add a bar, with the page not scrolled": () => addsBars(1280, 0),
})
