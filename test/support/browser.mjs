// Drives the built page in Chromium, for what a page test can't do: kill the browser, force its
// colors, watch an animation or count a press's work.
import { spawn } from "node:child_process"
import { once } from "node:events"
import { existsSync, mkdtempSync, readFileSync, rmSync, writeFileSync } from "node:fs"
import { createServer } from "node:http"
import { tmpdir } from "node:os"
import { delimiter, extname, join } from "node:path"
import { setTimeout as sleep } from "node:timers/promises"

const { CHROME, CHROME_PATH, PATH, SITE, SKIP_FILE, STET_NO_BROWSER_SANDBOX } = process.env
const names = ["chromium", "chromium-browser", "google-chrome", "chrome-headless-shell"]
const onPath = names.flatMap(name => PATH.split(delimiter).map(folder => join(folder, name)))
const chromium = CHROME_PATH ?? CHROME ?? onPath.find(existsSync)
if (!chromium) {
  writeFileSync(SKIP_FILE, "Chromium wasn't found.")
  process.exit(0)
}

// Any address that the site hasn't got is a blank page, from which to set up its storage.
const types = { ".js": "text/javascript", ".css": "text/css", ".svg": "image/svg+xml" }
const server = createServer((request, response) => {
  const file = join(SITE, request.url == "/" ? "index.html" : request.url)
  response.setHeader("content-type", types[extname(file)] ?? "text/html")
  response.end(existsSync(file) ? readFileSync(file) : "")
})
await once(server.listen(0, "127.0.0.1").unref(), "listening")
const origin = `http://127.0.0.1:${server.address().port}`

// Runs `steps` in a browser that has never had the page.
async function withBrowser(steps) {
  const browser = new Browser()
  try {
    await browser.start()
    await steps(browser)
  } finally {
    await browser.kill()
    rmSync(browser.profile, { recursive: true, maxRetries: 10 })
  }
}

// Runs each trial in a browser of its own, side by side, and reports all that fail.
export async function runTrials(trials) {
  for (const [at, end] of (await Promise.allSettled(trials.map(withBrowser))).entries()) {
    if (end.status == "fulfilled") continue
    console.error(`${trials[at].name}: ${end.reason.stack}`)
    process.exitCode = 1
  }
}

// It has one tab, and keeps its profile from one start to the next.
class Browser {
  profile = mkdtempSync(join(tmpdir(), "drill-"))
  #process
  #session
  #replies = new Map()

  async start(...flags) {
    flags.push("--headless", "--remote-debugging-pipe", `--user-data-dir=${this.profile}`)
    if (STET_NO_BROWSER_SANDBOX) flags.push("--no-sandbox")
    const stdio = ["ignore", "ignore", "ignore", "pipe", "pipe"]
    this.#process = spawn(chromium, flags, { detached: true, stdio })
    let unfinished = ""
    this.#process.stdio[4].setEncoding("utf8").on("error", () => {}).on("data", text => {
      const messages = (unfinished + text).split("\0")
      unfinished = messages.pop()
      for (const reply of messages.map(it => JSON.parse(it))) this.#replies.get(reply.id)?.(reply)
    })

    this.#session = undefined
    const { targetId } = await this.send("Target.createTarget", { url: "about:blank" })
    const { sessionId } = await this.send("Target.attachToTarget", { targetId, flatten: true })
    this.#session = sessionId
  }

  async kill() {
    process.kill(-this.#process.pid, "SIGKILL")
    await once(this.#process, "exit")
  }

  // Unlike a kill, this lets the browser write everything to disk.
  async quit() {
    this.#session = undefined
    this.send("Browser.close")
    await once(this.#process, "exit")
  }

  // Sends a command of the DevTools protocol.
  async send(method, params = {}) {
    const id = this.#replies.size + 1
    const replied = new Promise(resolve => this.#replies.set(id, resolve))
    const command = JSON.stringify({ id, method, params, sessionId: this.#session })
    this.#process.stdio[3].write(command + "\0")
    const { result, error } = await replied
    if (error) throw new Error(`${method}: ${error.message}`)
    return result
  }

  // Calls a function in the page.
  async run(code, ...values) {
    const expression = `(${code})(...${JSON.stringify(values)})`
    const { result, exceptionDetails } =
      await this.send("Runtime.evaluate", { expression, awaitPromise: true, returnByValue: true })
    if (exceptionDetails) throw new Error(exceptionDetails.exception.description)
    return result.value
  }

  async open() {
    await this.send("Page.navigate", { url: origin })
    await this.#waitFor(() => document.querySelector(".desk") != null)
  }

  async openBlank() {
    await this.send("Page.navigate", { url: `${origin}/blank` })
    await this.#waitFor(() => location.pathname == "/blank")
  }

  // Leaves the browser with nothing stored but this text, where earlier pages kept their drill.
  async plant(text) {
    await this.openBlank()
    await this.send("Storage.clearDataForOrigin", { origin, storageTypes: "indexeddb" })
    await this.run(text => { localStorage.clear(); localStorage.drill = text }, text)
  }

  async openCase(open, history = []) {
    await this.plant(JSON.stringify({ history, open }))
    await this.open()
  }

  // Sets media features, such as "forced-colors", by their names.
  async setMedia(values) {
    const features = Object.entries(values).map(([name, value]) => ({ name, value }))
    await this.send("Emulation.setEmulatedMedia", { features })
  }

  // Presses the control that has this name, or else the first match of this selector.
  async press(target) {
    await this.#waitFor(async target => {
      const controls = [...document.querySelectorAll("button, label")]
      const named = controls.findLast(it => (it.ariaLabel ?? it.textContent.trim()) == target)
      const control = named ?? (target[0] == "." ? document.querySelector(target) : null)
      control?.click()
      await new Promise(requestAnimationFrame)
      return control != null
    }, target)
  }

  texts(selector) {
    return this.run(it => [...document.querySelectorAll(it)].map(at => at.textContent), selector)
  }

  async #waitFor(condition, ...values) {
    for (let tries = 0; !await this.run(condition, ...values); tries++) {
      if (tries == 1000) throw new Error(`It never became true: ${condition} ${values}`)
      await sleep(20)
    }
  }
}
