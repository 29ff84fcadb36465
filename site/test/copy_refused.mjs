#!/usr/bin/env node
// Has Chromium refuse to copy a link, which a page test's browser never does.
import assert from "node:assert/strict"
import { until, withPage } from "./support/chromium.mjs"

// This runs in the page.
function refuseToCopy() {
  navigator.clipboard.writeText = () =>
    Promise.reject(new DOMException("Write permission denied.", "NotAllowedError"))
}

await withPage("/", async page => {
  await page.press("Copy a link")
  const toast = () => page.run(`document.querySelector(".toast")?.innerText.split("\\n")[0]`)
  await until("a toast", toast)
  assert.equal(await toast(), "This browser wouldn't copy the link.")
}, { setup: refuseToCopy })
