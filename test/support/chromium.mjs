// Drives the built page in a real Chromium, for what a page test can't do to a browser.
import { spawn } from "node:child_process"
import { once } from "node:events"
import { mkdtempSync, readFileSync, rmSync } from "node:fs"
import { createServer } from "node:http"
import { tmpdir } from "node:os"
import { extname, join } from "node:path"
import { setTimeout as sleep } from "node:timers/promises"
import { isDeepStrictEqual } from "node:util"
import assert from "node:assert/strict"

export { sleep }

const types = { ".html": "text/html", ".js": "text/javascript", ".css": "text/css", ".svg": "image/svg+xml" }

let isWithheld = () => false

// From now on, the site answers "not found" for each path that passes this test.
export function withhold(test) { isWithheld = test }

const server = createServer((request, response) => {
  const path = request.url === "/" ? "/index.html" : request.url
  if (isWithheld(path)) return response.writeHead(404).end()
  try {
    const body = readFileSync(join(process.env.SITE, path))
    response.writeHead(200, { "content-type": types[extname(path)] ?? "text/plain" }).end(body)
  } catch {
    response.writeHead(404).end()
  }
})
await once(server.listen(0, "127.0.0.1").unref(), "listening")

// Runs the steps in a browser that has never seen the page.
export async function check(title, steps, flags = []) {
  const browser = new Browser(flags)
  try {
    browser.start()
    await steps(browser)
    console.log(`ok: ${title}`)
  } catch (error) {
    console.log(`FAILED: ${title}\n${error.stack}`)
    process.exitCode = 1
  } finally {
    await browser.kill()
    rmSync(browser.profile, { recursive: true, force: true, maxRetries: 10 })
  }
}

// Waits for `read` to give the expected value.
export async function becomes(read, expected, milliseconds = 20_000) {
  const end = Date.now() + milliseconds
  let value = await read()
  while (!isDeepStrictEqual(value, expected) && Date.now() < end) {
    await sleep(50)
    value = await read()
  }
  assert.deepEqual(value, expected)
}

class Browser {
  profile = mkdtempSync(join(tmpdir(), "crumb-"))
  replies = new Map()
  sent = 0

  constructor(flags) { this.flags = flags }

  start() {
    const program = process.env.CHROME_PATH ?? process.env.CHROME ?? "chromium"
    const flags = ["--headless", "--no-sandbox", "--remote-debugging-pipe", `--user-data-dir=${this.profile}`]
    this.process = spawn(program, [...flags, ...this.flags, "about:blank"], {
      detached: true,
      stdio: ["ignore", "ignore", "ignore", "pipe", "pipe"],
    })
    this.exit = once(this.process, "exit")

    // Killing the browser may reset its pipes. Any other break leaves a command with no reply.
    for (const pipe of this.process.stdio.slice(3)) pipe.on("error", () => {})
    let unread = ""
    this.process.stdio[4].setEncoding("utf8").on("data", text => {
      const messages = (unread + text).split("\0")
      unread = messages.pop()
      for (const message of messages.map(it => JSON.parse(it))) this.replies.get(message.id)?.(message)
    })
  }

  // Ends all of its processes at once, with no chance to write anything.
  async kill() {
    process.kill(-this.process.pid, "SIGKILL")
    await this.exit
  }

  send(method, params = {}, sessionId) {
    const id = ++this.sent
    this.process.stdio[3].write(JSON.stringify({ id, method, params, sessionId }) + "\0")
    return new Promise((resolve, reject) => {
      setTimeout(() => reject(new Error(`${method} got no reply`)), 60_000).unref()
      this.replies.set(id, ({ result, error }) => error ? reject(new Error(error.message)) : resolve(result))
    })
  }

  // Opens the page in a new tab. `media` has media features to emulate, by name.
  async open({ media = {}, path = "/" } = {}) {
    const { targetId } = await this.send("Target.createTarget", { url: "about:blank" })
    const { sessionId } = await this.send("Target.attachToTarget", { targetId, flatten: true })
    const tab = new Tab((method, params) => this.send(method, params, sessionId))
    const features = Object.entries(media).map(([name, value]) => ({ name, value }))
    await tab.send("Emulation.setEmulatedMedia", { features })
    await tab.resize(1000, 700)
    await tab.send("Page.navigate", { url: `http://127.0.0.1:${server.address().port}${path}` })
    await becomes(() => tab.run(() => document.querySelector("canvas, svg") !== null), true)
    return tab
  }

  // Opens the page as if an earlier version had saved this game. Each move is such as "wren south".
  async openSaved({ moves, ...setup }) {
    const aims = moves.map(move => move.split(" ")).map(([hauler, aim]) => ({ hauler, change: { aim } }))
    const blank = await this.open({ path: "/icon.svg" })
    await blank.run(game => { localStorage.contest = JSON.stringify(game) }, { ...setup, moves: aims })
    return this.open()
  }
}

class Tab {
  constructor(send) { this.send = send }

  // Calls a function in the page.
  async run(code, ...args) {
    const expression = `(${code})(...${JSON.stringify(args)})`
    const { result, exceptionDetails } =
      await this.send("Runtime.evaluate", { expression, awaitPromise: true, returnByValue: true })
    if (exceptionDetails) throw new Error(result.description)
    return result.value
  }

  resize(width, height) {
    return this.send("Emulation.setDeviceMetricsOverride", { width, height, deviceScaleFactor: 1, mobile: false })
  }

  texts(selector) {
    return this.run(it => [...document.querySelectorAll(it)].map(element => element.textContent.trim()), selector)
  }

  // Presses the control whose name starts with `label`, once it can be pressed.
  async click(label) {
    const press = label => {
      const control = [...document.querySelectorAll(":is(button, input):enabled")]
        .find(it => (it.ariaLabel ?? it.textContent).trim().startsWith(label))
      control?.focus()
      control?.click()
      return control ? "pressed" : `no ${label}`
    }
    await becomes(() => this.run(press, label), "pressed")
  }

  async press(key) {
    for (const type of ["keyDown", "keyUp"]) await this.send("Input.dispatchKeyEvent", { type, key, code: key })
  }

  async start(meadow, rival) {
    for (const label of ["New game", meadow, rival, "Start"]) await this.click(label)
  }

  // Makes a move, such as "Wren", "Down", once it's that hauler's turn.
  async pull(hauler, way) {
    await this.click(hauler)
    await this.press(`Arrow${way}`)
    await this.click("Heave!")
  }
}
