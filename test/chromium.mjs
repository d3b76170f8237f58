// Drives the built site in Chromium, for what a page test can't do: it makes each tap at a time of
// its own, however busy the page is. The scripts here and in slow/ share it.
import { spawn, spawnSync } from "node:child_process"
import { mkdtempSync, readFileSync, rmSync, writeFileSync } from "node:fs"
import { createServer } from "node:http"
import { tmpdir } from "node:os"
import { extname, join } from "node:path"
import { setTimeout as sleep } from "node:timers/promises"

const contentTypes = {
  ".html": "text/html",
  ".css": "text/css",
  ".js": "text/javascript",
  ".svg": "image/svg+xml",
}

function serve(site) {
  const server = createServer((request, response) => {
    const path = new URL(request.url, "http://site").pathname.replace(/\/$/, "/index.html")
    try {
      const body = readFileSync(join(site, path))
      response.writeHead(200, { "content-type": contentTypes[extname(path)] ?? "text/plain" })
      response.end(body)
    } catch {
      response.writeHead(404).end()
    }
  })

  return new Promise(resolve => server.listen(0, "127.0.0.1", () => resolve(server)))
}

// Returns a function that sends one command of the DevTools protocol, and gives its result.
function connect(browser) {
  const waiting = new Map()
  let lastId = 0, unread = ""
  browser.stdio[4].setEncoding("utf8").on("data", text => {
    const messages = (unread + text).split("\0")
    unread = messages.pop()
    for (const reply of messages.map(JSON.parse)) waiting.get(reply.id)?.(reply)
  })

  return (method, params, sessionId) => new Promise((resolve, reject) => {
    waiting.set(++lastId, ({ error, result }) =>
      error ? reject(new Error(`${method}: ${error.message}`)) : resolve(result))
    browser.stdio[3].write(JSON.stringify({ id: lastId, method, params, sessionId }) + "\0")
  })
}

class Phone {
  constructor(send, origin) { Object.assign(this, { send, origin }) }

  async run(expression) {
    const { result, exceptionDetails } =
      await this.send("Runtime.evaluate", { expression, awaitPromise: true, returnByValue: true })
    if (exceptionDetails) throw new Error(result.description)
    return result.value
  }

  // Waits until the page has nothing left to draw.
  async settle() {
    for (let frame = 0; frame < 3; frame++) await this.run("new Promise(requestAnimationFrame)")
    await sleep(100)
  }

  // Opens the page with nothing saved.
  async open() {
    await this.send("Page.navigate", { url: "about:blank" })
    await this.send("Storage.clearDataForOrigin", { origin: this.origin, storageTypes: "all" })
    await this.visit()
  }

  // Opens the page on a cable of that size and log. A first tap has the page save one to start from.
  async openCable(pairCount, log) {
    await this.open()
    await (await this.button("Silent"))(Date.now())
    await this.settle()
    await this.run(`{
      const key = Object.keys(localStorage).find(it => it.endsWith("/job"))
      const job = JSON.parse(localStorage[key])
      job.chart.pair_count = ${pairCount}
      job.log = ${JSON.stringify(log)}
      localStorage[key] = JSON.stringify(job)
    }`)

    await this.send("Page.navigate", { url: "about:blank" })
    await this.visit()
  }

  async visit() {
    await this.send("Page.navigate", { url: this.origin })
    while (!await this.run("!!document.querySelector('.callout')")) await sleep(50)
    await this.settle()
  }

  async slowDown(rate) { await this.send("Emulation.setCPUThrottlingRate", { rate }) }

  // Scrolls to the button with that label, and returns a way to tap it. Like `key`'s, that takes
  // the time at which the tap was made, as `Date.now` gives it.
  async button(label) {
    const point = await this.run(`{
      const button = [...document.querySelectorAll("button")]
        .find(it => (it.ariaLabel ?? it.textContent) === ${JSON.stringify(label)})
      button.scrollIntoView({ block: "center", behavior: "instant" })
      const box = button.getBoundingClientRect()
      ;({ x: box.x + box.width / 2, y: box.y + box.height / 2 })
    }`)

    await this.settle()
    return madeAt => this.input("Input.dispatchTouchEvent", madeAt, [
      { type: "touchStart", touchPoints: [point] },
      { type: "touchEnd", touchPoints: [] },
    ])
  }

  key(key, more = {}) {
    return madeAt => this.input("Input.dispatchKeyEvent", madeAt, [
      { type: "keyDown", key, text: key, ...more },
      { type: "keyUp", key },
    ])
  }

  input(method, madeAt, events) {
    return Promise.all(events.map(event => this.send(method, { ...event, timestamp: madeAt / 1000 })))
  }

  // The page's own count, which is the number of tones so long as no wire is toned twice.
  async wiresTested() {
    await this.settle()
    return parseInt(await this.run("document.querySelector('.progress').textContent"))
  }
}

// Calls `use` with a touch screen of 390 by 800, and gives up after `timeLimit` milliseconds.
export async function withPhone(timeLimit, use) {
  const { CHROME, CHROME_PATH, SITE, SKIP_FILE } = process.env
  const program = [CHROME, CHROME_PATH, "chromium", "chromium-browser", "google-chrome"]
    .find(name => name && !spawnSync(name, ["--version"]).error)
  if (!program) return writeFileSync(SKIP_FILE ?? 2, "Chromium isn't installed.\n")

  const server = await serve(SITE ?? "site/tmp/site")
  const profile = mkdtempSync(join(tmpdir(), "callout-"))
  const flags = ["--headless", "--no-sandbox", "--remote-debugging-pipe", `--user-data-dir=${profile}`]
  const browser = spawn(program, flags, { stdio: ["ignore", "ignore", "pipe", "pipe", "pipe"] })

  // Its helper processes may write to the profile after it has exited. They share its standard
  // error, so that closes only once they've all gone.
  browser.stderr.resume()
  const hasEnded = new Promise(resolve => browser.on("close", resolve))
  const command = connect(browser)

  async function start() {
    const { targetId } = await command("Target.createTarget", { url: "about:blank" })
    const { sessionId } = await command("Target.attachToTarget", { targetId, flatten: true })
    const send = (method, params) => command(method, params, sessionId)
    const screen = { width: 390, height: 800, deviceScaleFactor: 1, mobile: true }
    await send("Emulation.setDeviceMetricsOverride", screen)
    await send("Emulation.setTouchEmulationEnabled", { enabled: true })
    await use(new Phone(send, `http://127.0.0.1:${server.address().port}`))
  }

  try {
    const timeOut = sleep(timeLimit, null, { ref: false }).then(() => { throw new Error("timed out") })
    await Promise.race([start(), timeOut])
  } finally {
    browser.kill()
    await hasEnded
    server.close().closeAllConnections()
    rmSync(profile, { recursive: true, force: true, maxRetries: 10 })
  }
}

export function expectTones(what, logged, expected) {
  console.log(`${logged === expected ? "ok    " : "FAILED"} ${what}: ${logged} logged, of ${expected}`)
  if (logged !== expected) process.exitCode = 1
}
