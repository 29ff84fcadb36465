// Uses the built page as a person does, by pressing places on the screen, whatever is there by then.
import assert from "node:assert/strict"
import { setTimeout as sleep } from "node:timers/promises"
import { until, withPage } from "./chromium.mjs"

export const firstLullaby = "C:E-G,F:A-c,G7:BGF,C:E--,Am:EAc,Dm:A-F,G7:GFD,C:C--"

export const labeled = label => `[aria-label="${label}"]`

// Bars and beats count from 1.
export const hole = (bar, beat, pitch) => `#beat-${bar - 1}-${beat - 1} [data-pitch=${pitch}]`

export const withScreen = steps => withPage("/", page => steps(onScreen(page)))

function onScreen(page) {
  const { devtools, run } = page
  let isPhone = false

  // Calls a function in the page.
  const call = (action, ...values) => run(`(${action})(...${JSON.stringify(values)})`)

  const settle = () => call(async () => {
    for (let frame = 0; frame < 2; frame++) await new Promise(requestAnimationFrame)
  })

  // Loads the page with nothing saved. A narrow one is a phone's, and is pressed by touch.
  async function startAfresh(width, { evening = "", height = 800 } = {}) {
    isPhone = width < 600
    const metrics = { width, height, deviceScaleFactor: 1, mobile: isPhone }
    await devtools("Page.navigate", { url: "about:blank" })
    await devtools("Storage.clearDataForOrigin", { origin: page.origin, storageTypes: "all" })
    await devtools("Emulation.setDeviceMetricsOverride", metrics)
    await devtools("Emulation.setTouchEmulationEnabled", { enabled: isPhone, maxTouchPoints: 5 })
    await devtools("Page.navigate", { url: `${page.origin}/${evening && "#"}${evening}` })
    await until("the page", () => run(`!location.hash && document.querySelector(".bar") != null`))
    await settle()
  }

  async function scrollTo(top) {
    await run(`scrollTo(0, ${top})`)
    await settle()
  }

  // The middle of an element, which has to be on the screen.
  async function placeOf(selector) {
    const place = await call(selector => {
      const element = document.querySelector(selector)
      const box = element.getBoundingClientRect()
      const [x, y] = [box.x + box.width / 2, box.y + box.height / 2]
      return element.contains(document.elementFromPoint(x, y)) ? { x, y } : null
    }, selector)
    assert.ok(place, `${selector} isn't on the screen`)
    return place
  }

  async function pressAt(place) {
    if (isPhone) {
      await devtools("Input.dispatchTouchEvent", { type: "touchStart", touchPoints: [place] })
      await devtools("Input.dispatchTouchEvent", { type: "touchEnd", touchPoints: [] })
    } else {
      for (const type of ["mousePressed", "mouseReleased"]) {
        await devtools("Input.dispatchMouseEvent", { type, ...place, button: "left", clickCount: 1 })
      }
    }

    await settle()
  }

  // Presses where the element is now, and gives what's saved after each press.
  async function pressRepeatedly(selector, times) {
    const place = await placeOf(selector)
    const saves = []
    while (saves.length < times) {
      await pressAt(place)
      await sleep(700)
      saves.push(await run(`JSON.parse(localStorage.getItem("evening"))`))
    }

    return saves
  }

  return { ...page, call, placeOf, pressAt, pressRepeatedly, scrollTo, settle, startAfresh }
}
