#!/usr/bin/env node
// Uses every control by mouse, and checks that it stays under the pointer.
import { checkAll, firstLullaby } from "./support/screen.mjs"
import { deepest, page, useEveryControl } from "./support/steady.mjs"

const nineBars = `${firstLullaby},C:---~2~2~1~20~100`

// Playing then brings up a warning, a moment after the press.
const takeSoundAway = "delete window.AudioContext"

await checkAll(page, {
  "the first lullaby at 1280": () => useEveryControl(1280),
  "deep detours at 1280": () => useEveryControl(1280, deepest),
  "no sound at 700": () => useEveryControl(700, nineBars, takeSoundAway),
})
