// Drives the built site in a Chromium of its own, for what a page test can't do: kill the browser,
// crash its graphics, give it scroll bars that take up room, or drag with the right button. Places are
// in the plan's centimeters.
import { spawn } from "node:child_process"
import { once } from "node:events"
import { mkdtemp, readFile, rm } from "node:fs/promises"
import { createServer } from "node:http"
import { tmpdir } from "node:os"
import { extname, join } from "node:path"
import { setTimeout as sleep } from "node:timers/promises"
import { isDeepStrictEqual } from "node:util"

const types = { ".html": "text/html", ".js": "text/javascript", ".css": "text/css", ".svg": "image/svg+xml" }

const server = createServer(async (request, response) => {
  const path = new URL(request.url, "http://site").pathname.replace(/^\/$/, "/index.html")
  const body = await readFile(join(process.env.SITE, path)).catch(() => null)
  response.writeHead(body ? 200 : 404, { "content-type": types[extname(path)] ?? "text/plain" }).end(body)
})

await once(server.listen(0, "127.0.0.1").unref(), "listening")
const origin = `http://127.0.0.1:${server.address().port}`

// Runs one case on a computer with nothing saved. `start()` starts its browser, as often as needed.
export async function test(title, steps) {
  const profile = await mkdtemp(join(tmpdir(), "midwinter-"))
  const started = []
  try {
    await steps(() => started[started.push(new Browser(profile)) - 1])
    console.log(`passed: ${title}`)
  } catch (error) {
    console.log(`FAILED: ${title}\n${error.stack}`)
    process.exitCode = 1
  } finally {
    for (const browser of started) await browser.kill()
    await rm(profile, { recursive: true, force: true, maxRetries: 5 })
  }
}

// Asks until the answer is the one that's expected, or the time is up.
export async function expectSoon(ask, expected, milliseconds = 20_000) {
  const deadline = Date.now() + milliseconds
  for (let answer; !isDeepStrictEqual((answer = await ask()), expected); await sleep(50)) {
    if (Date.now() > deadline) throw new Error(`got ${JSON.stringify(answer)}, not ${JSON.stringify(expected)}`)
  }
}

class Browser {
  #waiting = new Map()
  #calls = 0

  constructor(profile) {
    const flags = ["--headless", "--remote-debugging-pipe", "--no-first-run", `--user-data-dir=${profile}`]
    if (process.env.STET_NO_BROWSER_SANDBOX || process.getuid() === 0) flags.push("--no-sandbox")
    this.process = spawn(process.env.CHROME_PATH ?? "chromium", flags, {
      detached: true,
      stdio: ["ignore", "ignore", "ignore", "pipe", "pipe"],
    })

    this.ended = once(this.process, "exit")
    let unread = ""
    this.process.stdio[3].on("error", () => {})
    this.process.stdio[4].on("error", () => {}).setEncoding("utf8").on("data", text => {
      const messages = (unread + text).split("\0")
      unread = messages.pop()
      for (const message of messages.map(it => JSON.parse(it))) this.#waiting.get(message.id)?.(message)
    })
  }

  async send(method, params = {}, sessionId) {
    const id = ++this.#calls
    this.process.stdio[3].write(JSON.stringify({ id, method, params, sessionId }) + "\0")
    const reply = await new Promise(resolve => this.#waiting.set(id, resolve))
    if (reply.error) throw new Error(`${method}: ${reply.error.message}`)
    return reply.result
  }

  async #openTab(address, awaited) {
    const { targetId } = await this.send("Target.createTarget", { url: "about:blank" })
    const { sessionId } = await this.send("Target.attachToTarget", { targetId, flatten: true })
    const tab = new Tab((method, params) => this.send(method, params, sessionId))
    await tab.resize(1280, 800)
    await tab.send("Emulation.setEmulatedMedia", { features: [{ name: "prefers-reduced-motion", value: "reduce" }] })
    await tab.send("Page.navigate", { url: origin + address })
    await expectSoon(() => tab.count(awaited), 1)
    return tab
  }

  open(address) { return this.#openTab(address, "#plan") }

  // What a crash took comes back from the site's databases. This keeps them busy, as a slow disk
  // would, until the function that it returns is called.
  async holdDatabases() {
    const tab = await this.#openTab("/icon.svg", "svg:root")
    await tab.run(async () => {
      for (const { name } of await indexedDB.databases()) {
        const { result: database } = await new Promise(done => (indexedDB.open(name).onsuccess = it => done(it.target)))
        const names = [...database.objectStoreNames]
        const store = database.transaction(names, "readwrite").objectStore(names[0])
        const keepBusy = () => (window.isReleased ? database.close() : (store.count().onsuccess = keepBusy))
        keepBusy()
      }
    })

    return () => tab.run(() => void (window.isReleased = true))
  }

  async quit() {
    this.send("Browser.close").catch(() => {})
    await this.ended
  }

  // All of its processes end at once, with no chance to save anything.
  async kill() {
    if (this.process.exitCode === null && this.process.signalCode === null) process.kill(-this.process.pid, "SIGKILL")
    await this.ended
  }
}

class Tab {
  #pointer = { x: 0, y: 0 }
  #button = "none"

  constructor(send) { this.send = send }

  async run(inPage, ...values) {
    const expression = `(${inPage})(...${JSON.stringify(values)})`
    const reply = await this.send("Runtime.evaluate", { expression, returnByValue: true, awaitPromise: true })
    if (reply.exceptionDetails) throw new Error(reply.result.description)
    return reply.result.value
  }

  count(selector) { return this.run(it => document.querySelectorAll(it).length, selector) }
  text(selector) { return this.run(it => document.querySelector(it).textContent, selector) }
  box(selector) { return this.run(it => document.querySelector(it).getBoundingClientRect().toJSON(), selector) }
  nextDraw() { return this.run(() => new Promise(done => requestAnimationFrame(() => requestAnimationFrame(done)))) }

  async resize(width, height) {
    await this.send("Emulation.setDeviceMetricsOverride", { width, height, deviceScaleFactor: 1, mobile: false })
    await this.nextDraw()
  }

  async #mouse(type, details) {
    const button = this.#button
    const buttons = ["none", "left", "right"].indexOf(button)
    await this.send("Input.dispatchMouseEvent", { type, ...this.#pointer, button, buttons, ...details })
    await this.nextDraw()
  }

  moveTo(pixel) { this.#pointer = pixel; return this.#mouse("mouseMoved") }
  down(button = "left") { this.#button = button; return this.#mouse("mousePressed", { clickCount: 1 }) }

  async up() {
    await this.#mouse("mouseReleased", { buttons: 0, clickCount: 1 })
    this.#button = "none"
  }

  async turnWheel(deltaY) {
    await this.#mouse("mouseWheel", { deltaX: 0, deltaY })
    await sleep(200)
  }

  async press(key) {
    for (const type of ["keyDown", "keyUp"]) await this.send("Input.dispatchKeyEvent", { type, ...key })
    await this.nextDraw()
  }

  undo() { return this.press({ key: "z", code: "KeyZ", modifiers: 2 }) }

  async pixelOf(x, y) {
    const plan = await this.box("#plan")
    return { x: plan.x + (x * plan.width) / 1800, y: plan.y + (y * plan.width) / 1800 }
  }

  async click(selector) {
    const { x, y, width, height } = await this.box(selector)
    await this.moveTo({ x: x + width / 2, y: y + height / 2 })
    await this.down()
    await this.up()
  }

  async drag(x1, y1, x2, y2) { await this.dragPixels(await this.pixelOf(x1, y1), await this.pixelOf(x2, y2)) }

  async dragPixels(from, to, button = "left") {
    await this.moveTo(from)
    await this.down(button)
    await this.moveTo(to)
    await this.up()
  }

  openMound(number) { return this.click(`[role=tab]:nth-of-type(${number})`) }

  async buildHints(count) {
    for (let i = 0; i < count; i++) await this.click(".verdict button:last-of-type")
    await this.click(".verdict button:first-of-type")
  }

  // A mound's walls as they're saved, each as [x1, y1, x2, y2].
  async savedWalls(id) {
    const text = await this.run(() => Object.entries(localStorage).find(([key]) => key.endsWith("/midwinter"))[1])
    return JSON.parse(text).mounds[id].walls.map(({ from, to }) => [from.x, from.y, to.x, to.y])
  }
}
