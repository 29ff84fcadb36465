// Every kind of sound that the page can make, for a script to cut short.
import { checkAll } from "./cases.mjs"
import { until } from "./chromium.mjs"
import { atRest, holdNextSound, interruptedAt, withRecordedPage } from "./recording.mjs"

// Three bars of four seconds each, with a note on every beat.
const evening = "F:AcAc,G:BGBG,C:ecec~0~0~0~3~60"

const asleep = { ...atRest, speech: [] }

// These two run in the page.
export function writeNote() { document.querySelector("#beat-0-1 [data-pitch=f]").click() }

function pickChord() {
  const picker = document.querySelector("[aria-label='Chord of bar 2']")
  picker.value = "g7"
  picker.dispatchEvent(new Event("change", { bubbles: true }))
}

// Each of these starts a sound, and gives what the page should show once that's paused.
export const soundsOf = ({ hear, press, pressAndHear, run, shown }) => ({
  async "the lullaby"() {
    await pressAndHear("Play")
    return interruptedAt(1)
  },
  async "Listen"() {
    await pressAndHear("Listen")
    return atRest
  },
  async "a note that's written"() {
    await hear("a note", () => run(`(${writeNote})()`))
    return atRest
  },
  async "a chord that's picked"() {
    await hear("a chord", () => run(`(${pickChord})()`))
    return atRest
  },
  async "a lullaby that's fading after Stop"() {
    await pressAndHear("Play")
    await press("Stop")
    return atRest
  },
  async "a lullaby, with another fading under it"() {
    await pressAndHear("Play")
    await pressAndHear("Play from bar 1, F")
    return interruptedAt(1)
  },
  async "a lullaby, with another about to begin"() {
    await pressAndHear("Play")
    await run(`(${holdNextSound})()`)
    await press("Play from bar 1, F")
    return interruptedAt(1)
  },
  async "the last bar"() {
    await pressAndHear("Play from bar 3, C")
    return interruptedAt(3)
  },
  async "the last chord, ringing on after bedtime"() {
    await pressAndHear("Play from bar 3, C")
    await until("bedtime", async () => (await shown()).lit.length == 0)
    return asleep
  },
})

// Checks the cases that `casesFor` gives for a page with that tune, and tidies up after each.
export const checkSounds = casesFor => withRecordedPage(`/#${evening}`, async page => {
  async function tidy() {
    for (const button of (await page.shown()).buttons) {
      if (!atRest.buttons.includes(button)) await page.press(button)
    }

    // The note is taken away again, so that the next press there writes it.
    await page.run(`document.querySelector("#beat-0-1 .punched[data-pitch=f]")?.click()`)
  }

  await until("the lullaby to open", async () => (await page.texts(".bar")).length == 3)
  await checkAll(casesFor(page), { tidy })
})
