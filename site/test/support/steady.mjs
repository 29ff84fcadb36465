// Whichever control is used, and however the page is scrolled, it's afterwards where it was, with
// nothing over it. The controls are read from the page, so one that's added later is tried too.
import assert from "node:assert/strict"

// The numbers are from 0 up to 1, and are the same on every run unless a script is given a seed.
let seed = Number(process.argv[2] ?? 1)
const draw = () => (seed = seed * 48271 % 2147483647) / 2147483647

// This runs in the page, and gives it the steps that need its elements.
function addSteps() {
  const all = selector => [...document.querySelectorAll(selector)]
  const middleOf = box => ({ x: box.x + box.width / 2, y: box.y + box.height / 2 })
  const pickFrom = (list, share) => list[Math.floor(share * list.length)]
  const nameOf = it => it.ariaLabel ?? (it.labels?.[0] ?? it).textContent
  const litBar = () => document.querySelector(".bar[aria-current]")
  let control, place

  // There are too many of these to try them all, so one is drawn each time.
  const crowds = [".hole", ".punched", ".ending .punched", ".beat", ".measure select", ".bar"]
  const others = () => all("main :is(button, input, select)")
    .filter(it => !it.matches(crowds.join()) && !it.closest("[popover]"))

  window.listControls = () => [...crowds, ...crowds, ...others().map(nameOf)]

  // Scrolls the control to the very top or bottom of the screen, as far as the page allows, or to
  // somewhere between. Gives none if there's no such control to use just now.
  window.aim = async (name, which, height) => {
    const matches = crowds.includes(name) ? all(name) : others().filter(it => nameOf(it) == name)
    control = pickFrom(matches.filter(it => !it.disabled), which)
    if (!control) return null

    // The music moves these two frames by itself.
    const frame = control.closest(".roll, .diagram")
    if (frame) all("button").find(it => ["Stop", "Enough"].includes(it.textContent))?.click()
    await new Promise(requestAnimationFrame)
    control.scrollIntoView({ block: "center", inline: "center", behavior: "instant" })
    frame?.scrollBy({ left: (which * 100 % 1 - 0.5) * 150, behavior: "instant" })
    control.scrollIntoView({ block: "nearest", inline: "nearest", behavior: "instant" })
    const box = control.getBoundingClientRect()
    scrollBy(0, box.y - Math.min(Math.max(2 * height - 0.5, 0), 1) * (innerHeight - box.height - 1))
    return control.matches("select, .beat") ? "key" : "press"
  }

  window.focusControl = () => control.focus({ preventScroll: true })

  window.placeOfControl = () => place = middleOf(control.getBoundingClientRect())

  window.findFault = () => {
    const diagram = document.querySelector(".diagram")
    if (diagram.scrollHeight > diagram.clientHeight) return "the diagram is cut off"
    const hasMusicMovedOn = control.matches(".bar") && control != litBar()
    if (!control.isConnected || hasMusicMovedOn) return null
    const now = middleOf(control.getBoundingClientRect())
    const [x, y] = [now.x - place.x, now.y - place.y]
    if (Math.hypot(x, y) > 1.5) return `it moved by ${Math.round(x)}, ${Math.round(y)}`

    // An open menu has a clear veil, on which a press closes it just as one on its button would.
    if (control.ariaExpanded == "true") return null
    const found = document.elementFromPoint(place.x, place.y)
    return control.contains(found) ? null : `it's under ${found?.cloneNode().outerHTML}`
  }

  window.agree = () => document.querySelector("dialog[open] .primary")?.click()
}

async function pressKey({ devtools }, key, windowsVirtualKeyCode) {
  for (const type of ["rawKeyDown", "keyUp"]) {
    await devtools("Input.dispatchKeyEvent", { type, key, code: key, windowsVirtualKeyCode })
  }
}

// Uses a control twice, and gives what went wrong, if anything did.
async function use(page, name) {
  const { call, pressAt, run, settle } = page
  const way = await call((...values) => aim(...values), name, draw(), draw())
  if (!way) return null
  await settle()
  const place = await run("placeOfControl()")
  for (let turn = 0; turn < 2; turn++) {
    if (way == "key") {
      await run("focusControl()")
      await (draw() < 0.5 ? pressKey(page, "ArrowDown", 40) : pressKey(page, "ArrowUp", 38))
    } else {
      await pressAt(place)
    }

    // A slide takes a few frames to begin.
    await run("agree()")
    await settle()
    const fault = await run("findFault()")
    if (fault) return `"${name}" at ${Math.round(place.y)}: ${fault}`
  }
}

export async function useEveryControl(page, width, evening, setup = "") {
  const { run, startAfresh } = page
  await startAfresh(width, { evening })
  await run(`${setup}; (${addSteps})()`)
  const names = (await run("listControls()")).map(name => [draw(), name]).sort((a, b) => a[0] - b[0])
  assert.ok(names.length > 30)
  const faults = []
  for (const [, name] of names) {
    faults.push(await use(page, name))
    await pressKey(page, "Escape", 27)
    await run(`document.querySelectorAll(".toast button").forEach(it => it.click())`)
  }

  assert.ok(!faults.some(Boolean), `\n  ${faults.filter(Boolean).join("\n  ")}`)
}

// All its detours are at one ending, so an edit there changes the diagram's height the most.
export const deepest = "C:E-G,Am:EAc,Dm:A-F,G:GFD,C:---~4~4~3~36~100"
