#!/usr/bin/env node
// Has Chromium refuse to copy a link, which a page test's browser never does.
import assert from "node:assert/strict"
import { until } from "./support/chromium.mjs"
import { checkAll, openScreen } from "./support/screen.mjs"

const page = await openScreen()

await checkAll(page, {
  async "the page says that the link wasn't copied"() {
    await page.startAfresh(1280)
    await page.run(`navigator.clipboard.writeText = () =>
      Promise.reject(new DOMException("Write permission denied.", "NotAllowedError"))`)
    await page.press("Copy a link")
    const toast = () => page.run(`document.querySelector(".toast")?.innerText.split("\\n")[0]`)
    await until("a toast", toast)
    assert.equal(await toast(), "This browser wouldn't copy the link.")
  },
})
