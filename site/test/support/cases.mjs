import assert from "node:assert/strict"

// Runs each of the named cases, and then lists every one that failed. They run in turn, unless
// `atOnce` is set. `tidy` runs after each, so that the next can use the same page.
export async function checkAll(cases, { atOnce = false, tidy = () => {} } = {}) {
  const failures = []

  async function check([name, steps]) {
    await steps().catch(error => failures.push(`${name}: ${error.message}`))
    await tidy()
  }

  if (atOnce) {
    await Promise.all(Object.entries(cases).map(check))
  } else {
    for (const entry of Object.entries(cases)) await check(entry)
  }

  assert.ok(failures.length == 0, `${failures.length} cases failed\n${failures.join("\n")}`)
}
