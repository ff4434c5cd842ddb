// Serves the built site on the loopback address, and drives it in Chromium, in real time.
import { spawn, spawnSync } from "node:child_process"
import { once } from "node:events"
import { mkdtempSync, rmSync } from "node:fs"
import { readFile } from "node:fs/promises"
import { createServer } from "node:http"
import { tmpdir } from "node:os"
import { extname, join } from "node:path"
import { setTimeout as sleep } from "node:timers/promises"

const contentTypes = { ".html": "text/html", ".js": "text/javascript", ".css": "text/css" }

// Waits for something to become true, and gives it. The limit only matters when a test fails.
export async function until(what, look) {
  const deadline = Date.now() + 60_000
  while (Date.now() < deadline) {
    const found = await look()
    if (found) return found
    await sleep(50)
  }
  throw new Error(`gave up waiting for ${what}`)
}

async function serve(isMissing) {
  const server = createServer(async (request, response) => {
    const path = request.url === "/" ? "/index.html" : join("/", request.url)
    const body = await readFile(join(process.env.SITE, path)).catch(() => null)
    if (!body || isMissing(path)) return response.writeHead(404).end()
    response.writeHead(200, { "content-type": contentTypes[extname(path)] ?? "" }).end(body)
  })
  await once(server.listen(0, "127.0.0.1"), "listening")
  return server
}

function launch(profile) {
  const { CHROME, CHROME_PATH } = process.env
  const program = [CHROME, CHROME_PATH, "chromium", "chromium-browser", "google-chrome"]
    .find(name => name && !spawnSync(name, ["--version"]).error)
  if (!program) throw new Error("Chromium wasn't found on PATH, or by CHROME_PATH")
  const flags = [
    "--headless",
    "--remote-debugging-pipe",
    "--disable-background-networking",
    "--mute-audio",
    "--autoplay-policy=document-user-activation-required",
    "--window-size=1280,900",
    `--user-data-dir=${profile}`,
  ]

  // This is the same setting that the page tests go by.
  if (process.env.STET_NO_BROWSER_SANDBOX === "1") flags.push("--no-sandbox")

  // Its helpers share its standard error, so "close" comes only once they've all ended.
  const chromium = spawn(program, flags, { stdio: ["ignore", "ignore", "pipe", "pipe", "pipe"] })
  chromium.stderr.resume()
  return chromium
}

// Gives a function that sends one command of the DevTools protocol, and waits for its result.
function connect(chromium) {
  const waiting = new Map()
  let lastId = 0, unread = ""
  chromium.stdio[4].setEncoding("utf8").on("data", text => {
    const messages = (unread + text).split("\0")
    unread = messages.pop()
    for (const reply of messages.map(message => JSON.parse(message))) waiting.get(reply.id)?.(reply)
  })
  return async (method, params, sessionId) => {
    const id = ++lastId
    chromium.stdio[3].write(JSON.stringify({ id, method, params, sessionId }) + "\0")
    const { result, error } = await new Promise(resolve => waiting.set(id, resolve))
    if (error) throw new Error(`${method}: ${error.message}`)
    return result
  }
}

class Tab {
  constructor(send) {
    this.send = send
  }

  // Calls a function inside the page, so it can't use anything from around it.
  async run(code, ...args) {
    const expression = `(${code})(...${JSON.stringify(args)})`
    const { result, exceptionDetails } =
      await this.send("Runtime.evaluate", { expression, awaitPromise: true, returnByValue: true })
    if (exceptionDetails) throw new Error(result.description)
    return result.value
  }

  // It uses the mouse, since a browser allows no sound after a click that a script made.
  async click(label) {
    const point = await until(`the button "${label}"`, () => this.run(label => {
      const box = [...document.querySelectorAll("button")]
        .find(button => (button.ariaLabel ?? button.innerText.trim()) === label)
        ?.getBoundingClientRect()
      return box && { x: box.x + box.width / 2, y: box.y + box.height / 2 }
    }, label))
    for (const type of ["mousePressed", "mouseReleased"]) {
      await this.send("Input.dispatchMouseEvent", { type, ...point, button: "left", clickCount: 1 })
    }
  }
}

// Opens the page in a browser that lasts until the test ends. Each function in `prepare` runs in
// the page before it loads, and `isMissing` picks any files that the server shouldn't find.
export async function openTab(test, { address = "/", prepare = [], isMissing = () => false }) {
  const profile = mkdtempSync(join(tmpdir(), "unbroken-chord-"))
  const chromium = launch(profile), closed = once(chromium, "close")
  const send = connect(chromium)
  const server = await serve(isMissing)
  test.after(async () => {
    send("Browser.close")
    await closed
    server.close()
    rmSync(profile, { recursive: true, force: true, maxRetries: 10 })
  })

  const { targetId } = await send("Target.createTarget", { url: "about:blank" })
  const { sessionId } = await send("Target.attachToTarget", { targetId, flatten: true })
  const tab = new Tab((method, params) => send(method, params, sessionId))
  await tab.send("Page.enable")
  for (const code of prepare) {
    await tab.send("Page.addScriptToEvaluateOnNewDocument", { source: `(${code})()` })
  }
  await tab.send("Page.navigate", { url: `http://127.0.0.1:${server.address().port}${address}` })
  return tab
}
