#!/usr/bin/env node
// Presses one place on the screen several times, and reads what each press saved.
import assert from "node:assert/strict"
import { setTimeout as sleep } from "node:timers/promises"
import { checkAll } from "./support/cases.mjs"
import { until } from "./support/chromium.mjs"
import { firstLullaby, hole, labeled, withScreen } from "./support/screen.mjs"

const saved = (tune, tokens = "2~2~1") => `${tune}~${tokens}~22~100`

const withBar4 = notes => saved(firstLullaby.replace("C:E--", `C:${notes}`))

async function togglesNotes(page, top) {
  await page.startAfresh(1280)
  await page.scrollTo(top)
  assert.deepEqual(await page.pressRepeatedly(hole(4, 1, "e"), 2), ["---", "E--"].map(withBar4))
  assert.deepEqual(await page.pressRepeatedly(hole(4, 2, "g"), 2), ["EG-", "E--"].map(withBar4))
}

await withScreen(page => checkAll({
  "a spot, with the page scrolled down": () => togglesNotes(page, 500),
  "a spot, with the page scrolled to its end": () => togglesNotes(page, 9999),
  async "Remove the last bar"() {
    await page.startAfresh(390)
    await page.scrollTo(700)
    const saves = await page.pressRepeatedly(labeled("Remove the last bar"), 2)
    assert.equal(saves[1], saved("C:E-G,F:A-c,G7:BGF,C:E--,Am:EAc,C:A-F"))
  },
  async "Give a story token"() {
    await page.startAfresh(390)
    await page.scrollTo(300)
    const saves = await page.pressRepeatedly(labeled("Give a story token"), 3)
    assert.equal(saves[2], saved(firstLullaby, "2~4~1"))
  },
  async "Remove the last bar, with no page above to scroll away"() {
    await page.startAfresh(1280, { evening: saved("C:E-G,Am:EAc,G:GFD,C:C--", "1~1~1") })
    const saves = await page.pressRepeatedly(labeled("Remove the last bar"), 2)
    assert.equal(saves[1], saved("C:E-G,C:EAc", "1~1~1"))

    // The room that this took is given back once it's off the screen, and nothing moves.
    const topOfMain = () => page.run(`document.querySelector("main").getBoundingClientRect().y`)
    const room = await topOfMain()
    assert.ok(room > 30)
    await page.scrollTo(200)
    assert.ok(Math.abs((await topOfMain()) - (room - 200)) < 1)
    await page.scrollTo(0)
    assert.equal(await topOfMain(), 0)
  },
  async "a bedtime offer, which leaves nothing else under the finger"() {
    await page.startAfresh(390, { evening: `${firstLullaby}~2~2~1~8~100` })
    await page.scrollTo(500)
    const before = await page.placeOf(".reckoning")
    const saves = await page.pressRepeatedly(".reckoning button", 2)
    assert.ok(Math.abs((await page.placeOf(".reckoning")).y - before.y) < 1.5, "its row moved")
    assert.deepEqual(saves, Array(2).fill(`${firstLullaby}~2~2~1~16~100`))
  },
  async "a spot, while Listen slides the strip"() {
    await page.startAfresh(390)
    await page.press("Listen")
    await page.scrollTo(1300)
    const slid = () => page.run(`document.querySelector(".roll").scrollLeft`)
    await until("the strip to slide", async () => (await slid()) > 0)
    await page.call(spot => document.querySelector(spot).click(), hole(2, 2, "g"))
    await page.settle()
    const pressed = await slid()
    await sleep(700)
    assert.equal(await slid(), pressed)
  },
  async "a scroll isn't undone by a change that moves nothing"() {
    await page.startAfresh(390)
    await page.pressRepeatedly(".play", 1)
    await page.run(`scrollTo(0, 600); document.querySelector("h1").firstChild.data += "!"`)
    await page.settle()
    assert.equal(await page.run("scrollY"), 600)
  },
}))
