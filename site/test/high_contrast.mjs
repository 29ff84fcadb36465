#!/usr/bin/env node
// Turns on forced colors, as a high contrast theme does, and reads the page back from pictures of it.
import assert from "node:assert/strict"
import { isDeepStrictEqual } from "node:util"
import { checkAll } from "./support/cases.mjs"
import { until } from "./support/chromium.mjs"
import { hole, withScreen } from "./support/screen.mjs"

// This runs in the page. For each match, it gives the luminance of every pixel, row by row.
async function cutOut(png, selector) {
  const picture = await createImageBitmap(new Blob([Uint8Array.fromBase64(png)]))
  const pen = new OffscreenCanvas(picture.width, picture.height).getContext("2d")
  pen.drawImage(picture, 0, 0)
  return [...document.querySelectorAll(selector)].map(element => {
    const { x, y, width, height } = element.getBoundingClientRect()
    const { data } = pen.getImageData(...[x, y, width, height].map(Math.round))
    const light = at => [0.2126, 0.7152, 0.0722]
      .reduce((sum, weight, color) => sum + weight * (data[4 * at + color] / 255) ** 2.2, 0)
    const row = down => Array.from({ length: Math.round(width) }, (_, across) =>
      +light(down * Math.round(width) + across).toFixed(3))
    return Array.from({ length: Math.round(height) }, (_, down) => row(down))
  })
}

async function picturesOf(page, selector) {
  await until("transitions", () => page.run("!document.getAnimations().some(it => it.transitionProperty)"))
  return page.call(cutOut, (await page.devtools("Page.captureScreenshot")).data, selector)
}

const contrast = (a, b) => (Math.max(a, b) + 0.05) / (Math.min(a, b) + 0.05)

// What a person would take each spot of the strip for, from the top of each beat down.
async function readStrip(page, scheme) {
  const paper = scheme == "dark" ? 0 : 1
  return (await picturesOf(page, ".hole")).map(rows => {
    const ground = rows[rows.length / 2][3]
    const middle = rows.slice(2, -2).flatMap(row => row.slice(4, -4))
    const ink = middle.filter(it => contrast(it, ground) >= 3).length
    const mark = ink > 150 ? "note" : ink >= 4 && ink < 110 ? "spot" : "nothing"
    return { mark, isShaded: contrast(ground, paper) >= 1.4 }
  })
}

async function openIn(page, scheme, evening) {
  const features = [["forced-colors", "active"], ["prefers-color-scheme", scheme]]
  await page.devtools("Emulation.setEmulatedMedia", {
    features: features.map(([name, value]) => ({ name, value })),
  })
  await page.startAfresh(1280, { evening })
  await page.scrollTo(9999)
}

const rows = [..."edcBAGFEDCbag"]

// The share of its pixels that differ plainly between two pictures of the same thing.
function difference(one, other) {
  const pixels = one.flatMap((row, y) => row.map((light, x) => contrast(light, other[y][x]) >= 3))
  return pixels.filter(Boolean).length / pixels.length
}

async function showsFirstLullaby(page, scheme) {
  await openIn(page, scheme)
  const count = (strip, mark) => strip.filter(it => it.mark == mark).length
  const strip = await readStrip(page, scheme)
  assert.deepEqual([count(strip, "note"), count(strip, "spot")], [17, 295])
  assert.equal(rows.filter((_, row) => strip[row].isShaded).join(""), "ecGECg")

  await page.pressAt(await page.placeOf(hole(1, 2, "d")))
  assert.equal(count(await readStrip(page, scheme), "note"), 18)

  const before = await picturesOf(page, ".measure")
  await page.press("Listen")
  const during = await picturesOf(page, ".measure")
  const changed = before.map((picture, bar) => difference(picture, during[bar]) > 0.03)
  assert.equal(changed.filter(Boolean).length, 1)
}

const spellings = { F: "FAC", Dm: "DFA", Em: "EGB", Am: "ACE", G: "GBD", G7: "GBDF", C: "CEG" }

// The tune goes through the chords, and its notes through the rows. It's read with the pointer over
// an empty spot, and while Listen plays.
async function showsEverySpot(page, scheme, beats) {
  const bars = Object.keys(spellings).slice(beats == 6 ? 1 : 0).map((chord, bar) => ({
    chord,
    notes: Array.from({ length: beats }, (_, beat) => rows[(5 * bar + 3 * beat + beats) % 14] ?? "-"),
  }))
  await openIn(page, scheme, `${bars.map(it => `${it.chord}:${it.notes.join("")}`)}~1~1~1~16~60`)
  const emptySpot = await page.placeOf(hole(2, 1, "high_d"))
  await page.devtools("Input.dispatchMouseEvent", { type: "mouseMoved", ...emptySpot })
  assert.ok(await page.run(`matchMedia("(hover: hover)").matches`))
  await page.press("Listen")
  const expected = bars.flatMap(({ chord, notes }) => notes.flatMap(note => rows.map(row => ({
    mark: row == note ? "note" : "spot",
    isShaded: spellings[chord].includes(row.toUpperCase()),
  }))))
  const strip = await readStrip(page, scheme)
  const misread = expected.filter((spot, at) => !isDeepStrictEqual(strip[at], spot))
  assert.ok(misread.length == 0, `${misread.length} of ${expected.length} spots are misread`)
}

// The diagram's lit bar is told by its color too. Its bars are long, so that the picture isn't taken
// as one fades into the next.
async function showsLitBar(page, scheme) {
  await openIn(page, scheme, "F:AcAc,G:BGBG,C:ecec~1~1~0~6~60")
  await page.scrollTo(0)
  await page.press("Play")
  const grounds = (await picturesOf(page, ".bar")).map(rows => rows[10][4])
  assert.equal(grounds.filter(it => contrast(it, grounds.at(-1)) >= 1.4).length, 1)
}

await withScreen(page => checkAll(Object.fromEntries(["dark", "light"].flatMap(scheme => [
  [`the first lullaby, ${scheme}`, () => showsFirstLullaby(page, scheme)],
  ...[2, 3, 4, 6].map(beats =>
    [`${beats} beats, ${scheme}`, () => showsEverySpot(page, scheme, beats)]),
  [`the diagram, ${scheme}`, () => showsLitBar(page, scheme)],
]))))
