#!/usr/bin/env node
// Uses every control by mouse, and checks that it stays under the pointer.
import { checkAll } from "./support/cases.mjs"
import { firstLullaby, withScreen } from "./support/screen.mjs"
import { deepest, useEveryControl } from "./support/steady.mjs"

const nineBars = `${firstLullaby},C:---~2~2~1~20~100`

// Playing then brings up a warning, a moment after the press.
const takeSoundAway = "delete window.AudioContext"

await withScreen(page => checkAll({
  "the first lullaby at 1280": () => useEveryControl(page, 1280),
  "deep detours at 1280": () => useEveryControl(page, 1280, deepest),
  "no sound at 700": () => useEveryControl(page, 700, nineBars, takeSoundAway),
}))
