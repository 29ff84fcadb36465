// Serves the built site on the loopback address, and drives it in Chromium through a pipe.
import { spawn, spawnSync } from "node:child_process"
import { once } from "node:events"
import { existsSync, mkdtempSync, readFileSync, rmSync } from "node:fs"
import { createServer } from "node:http"
import { tmpdir } from "node:os"
import { extname, join } from "node:path"
import { setTimeout as sleep } from "node:timers/promises"

const patienceMs = 60_000
const contentTypes = { ".html": "text/html", ".js": "text/javascript", ".svg": "image/svg+xml" }

export async function until(what, isTrue) {
  const deadline = Date.now() + patienceMs
  while (!(await isTrue())) {
    if (Date.now() > deadline) throw new Error(`gave up waiting for ${what}`)
    await sleep(20)
  }
}

// Opens the page in a browser of its own, gives it to `steps`, and closes it however they end.
// `setup` runs in the page before its own script does, and `files` are served beside the site's.
export async function withPage(address, steps, { setup = () => {}, files = {} } = {}) {
  const server = await serve(files)
  const folder = mkdtempSync(join(tmpdir(), "lullaby-"))
  const chromium = startChromium(folder)
  const exited = once(chromium, "exit")
  const send = connect(chromium)
  try {
    const url = `http://127.0.0.1:${server.address().port}${address}`
    await steps(await openTab(send, url, setup, folder))
  } finally {
    // If it's killed, its helpers outlive it and go on writing to the folder.
    send("Browser.close")
    await exited
    server.close()
    rmSync(folder, { recursive: true, force: true, maxRetries: 10 })
  }
}

async function openTab(send, url, setup, folder) {
  await send("Browser.setDownloadBehavior", { behavior: "allow", downloadPath: folder })
  const { targetId } = await send("Target.createTarget", { url: "about:blank" })
  const { sessionId } = await send("Target.attachToTarget", { targetId, flatten: true })
  await send("Page.enable", {}, sessionId)
  await send("Page.addScriptToEvaluateOnNewDocument", { source: `(${setup})()` }, sessionId)
  await send("Page.navigate", { url }, sessionId)

  async function run(expression, userGesture = false) {
    const options = { expression, userGesture, awaitPromise: true, returnByValue: true }
    const reply = await send("Runtime.evaluate", options, sessionId)
    if (reply.exceptionDetails) throw new Error(`${expression}: ${reply.result.description}`)
    return reply.result.value
  }

  // The label of each match, or else its text.
  const texts = selector => run(`[...document.querySelectorAll(${JSON.stringify(selector)})]
    .map(it => it.ariaLabel ?? it.textContent)`)

  return {
    run,
    texts,
    barsIn: async box => (await texts(`${box} > .bar > small`)).map(Number),
    origin: new URL(url).origin,
    devtools: (method, params) => send(method, params, sessionId),
    async press(label) {
      const button = `[...document.querySelectorAll("button")]
        .find(it => (it.ariaLabel ?? it.textContent) == ${JSON.stringify(label)})`
      await until(`the button "${label}"`, () => run(`${button} != null`))
      await run(`${button}.click()`, true)
    },
    async turn(label) {
      const control = `[...document.querySelectorAll("label")]
        .find(it => it.textContent == ${JSON.stringify(label)})`
      await until(`the switch "${label}"`, () => run(`${control} != null`))
      await run(`${control}.click()`, true)
    },
    // The file is then removed, so that the next download can have its name.
    async downloaded(name) {
      await until(name, () => existsSync(join(folder, name)))
      const file = readFileSync(join(folder, name))
      rmSync(join(folder, name))
      return file
    },
  }
}

function startChromium(folder) {
  const { CHROME, CHROME_PATH, STET_NO_BROWSER_SANDBOX } = process.env
  const program = [CHROME_PATH, CHROME, "chromium", "chromium-browser", "google-chrome"]
    .find(name => name && spawnSync(name, ["--version"]).status == 0)
  if (!program) throw new Error("this test needs Chromium on the PATH")

  const flags = ["--headless", "--mute-audio", "--remote-debugging-pipe", `--user-data-dir=${folder}`]

  // A headless browser would otherwise say that it has no mouse to hover with.
  flags.push("--blink-settings=primaryHoverType=2,primaryPointerType=4")
  if (STET_NO_BROWSER_SANDBOX == "1") flags.push("--no-sandbox")
  return spawn(program, flags, { stdio: ["ignore", "ignore", "ignore", "pipe", "pipe"] })
}

// Gives a function that sends a DevTools command and waits for its result. Each message is JSON,
// and ends with a zero byte.
function connect(chromium) {
  const [, , , commands, replies] = chromium.stdio
  const waiting = new Map()
  let unfinished = ""
  replies.setEncoding("utf8").on("data", text => {
    const messages = (unfinished + text).split("\0")
    unfinished = messages.pop()
    for (const message of messages.map(it => JSON.parse(it))) waiting.get(message.id)?.(message)
  })

  return (method, params, sessionId) => new Promise((resolve, reject) => {
    const id = waiting.size + 1
    waiting.set(id, ({ result, error }) => error ? reject(new Error(error.message)) : resolve(result))
    commands.write(JSON.stringify({ id, method, params, sessionId }) + "\0")
  })
}

async function serve(files) {
  const server = createServer((request, response) => {
    const { pathname } = new URL(request.url, "http://127.0.0.1")
    const path = join(process.env.SITE, pathname == "/" ? "index.html" : pathname)
    const body = files[pathname] ?? (existsSync(path) ? readFileSync(path) : null)
    const type = contentTypes[extname(path)] ?? "text/plain"
    response.writeHead(body ? 200 : 404, { "content-type": type })
    response.end(body)
  })

  await once(server.listen(0, "127.0.0.1"), "listening")
  return server.unref()
}
