#!/usr/bin/env node
// Uses every control by touch, and checks that it stays under the finger.
import { checkAll } from "./support/cases.mjs"
import { withScreen } from "./support/screen.mjs"
import { deepest, useEveryControl } from "./support/steady.mjs"

// Every other bar is an ending, and some have numbers of two digits.
const manyEndings = `${"G:D-,C:C-,".repeat(7)}F:A-,C:C-~3~3~3~40~100`

const handOver = `document.querySelectorAll("[role=switch]")[1].click()`

await withScreen(page => checkAll({
  "the first lullaby at 390": () => useEveryControl(page, 390),
  "many endings at 390": () => useEveryControl(page, 390, manyEndings),
  "a toddler's night at 320": () => useEveryControl(page, 320, deepest, handOver),
}))
