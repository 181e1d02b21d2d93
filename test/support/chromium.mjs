// Drives the built site in Chromium, for what a page test can't show: the back/forward cache, a
// window that loses the focus, the Edit menu, animations in real time, and forced colors.
import { spawn } from "node:child_process"
import { once } from "node:events"
import { mkdtemp, readFile, rm } from "node:fs/promises"
import { createServer } from "node:http"
import { tmpdir } from "node:os"
import { extname, join } from "node:path"
import { test } from "node:test"
import { setTimeout as sleep } from "node:timers/promises"

const types = { ".html": "text/html", ".css": "text/css", ".js": "text/javascript" }

// Runs `steps` in a new browser, with nothing saved. They're given a function that opens a tab.
export function inChromium(title, steps) {
  test(title, { timeout: 240_000 }, async context => {
    const server = await serveSite()
    context.after(() => server.close())
    const browser = await launch()
    context.after(browser.close)
    await steps(async address => {
      const { targetId } = await browser.send("Target.createTarget", { url: "about:blank" })
      const { sessionId } = await browser.send("Target.attachToTarget", { targetId, flatten: true })
      const send = (method, params) => browser.send(method, params, sessionId)
      const tab = new Tab(send, `http://127.0.0.1:${server.address().port}`)
      await tab.resize(1366, 650)
      await tab.visit(address)
      return tab
    })
  })
}

async function serveSite() {
  const server = createServer(async (request, response) => {
    const { pathname } = new URL(request.url, "http://127.0.0.1")
    const file = join(process.env.SITE, pathname === "/" ? "index.html" : pathname)
    const body = await readFile(file).catch(() => null)
    response.writeHead(body ? 200 : 404, { "content-type": types[extname(file)] ?? "text/plain" })
    response.end(body)
  })
  await once(server.listen(0, "127.0.0.1"), "listening")
  return server
}

async function launch() {
  const profile = await mkdtemp(join(tmpdir(), "place-blocks-"))
  const chromium = spawn(
    process.env.CHROME_PATH ?? "chromium",
    ["--headless", "--no-sandbox", "--remote-debugging-pipe", `--user-data-dir=${profile}`],
    { stdio: ["ignore", "ignore", "ignore", "pipe", "pipe"] },
  )
  await once(chromium, "spawn")

  const waiting = new Map()
  let lastId = 0, unread = ""
  chromium.stdio[4].setEncoding("utf8").on("data", text => {
    const messages = (unread + text).split("\0")
    unread = messages.pop()
    for (const message of messages.map(JSON.parse)) waiting.get(message.id)?.(message)
  })

  async function send(method, params = {}, sessionId) {
    const id = ++lastId
    chromium.stdio[3].write(JSON.stringify({ id, method, params, sessionId }) + "\0")
    const { result, error } = await new Promise(resolve => waiting.set(id, resolve))
    if (error) throw new Error(`${method}: ${error.message}`)
    return result
  }

  async function close() {
    send("Browser.close")
    await once(chromium, "exit")
    await rm(profile, { recursive: true, maxRetries: 10 })
  }

  return { send, close }
}

// The target of a click is a selector, such as `labeled` makes, or a button with just these words.
export const labeled = label => `[aria-label="${label}"]`
export const button = words => ({ words })

class Tab {
  constructor(send, origin) { Object.assign(this, { send, origin }) }

  // Calls a function in the page.
  async run(code, ...args) {
    const { result, exceptionDetails } = await this.send("Runtime.evaluate", {
      expression: `(${code})(...${JSON.stringify(args)})`,
      awaitPromise: true,
      returnByValue: true,
    })
    if (exceptionDetails) throw new Error(exceptionDetails.exception.description)
    return result.value
  }

  // A page that's loading can't answer, so that counts as not yet.
  async until(code, ...args) {
    for (let tries = 0; tries < 1000; tries++) {
      if (await this.run(code, ...args).catch(() => false)) return
      await sleep(20)
    }
    throw new Error(`never came true: ${code}`)
  }

  drawn() { return this.run(() => new Promise(done => requestAnimationFrame(() => setTimeout(done)))) }

  resize(width, height) {
    const metrics = { width, height, deviceScaleFactor: 1, mobile: false }
    return this.send("Emulation.setDeviceMetricsOverride", metrics)
  }

  async visit(address) {
    await this.send("Page.navigate", { url: this.origin + address })
    await this.until(() => document.querySelector(".mat") !== null)
    await this.drawn()
  }

  texts(selector) {
    return this.run(all => [...document.querySelectorAll(all)].map(it => it.textContent), selector)
  }

  middleOf(target, nth = 0) {
    return this.run((target, nth) => {
      const matches = target.words
        ? [...document.querySelectorAll("button")].filter(it => it.textContent === target.words)
        : document.querySelectorAll(target)
      const element = matches[nth]
      if (!element) throw new Error(`nothing matches ${JSON.stringify(target)}`)
      element.scrollIntoView({ block: "nearest" })
      const { x, y, width, height } = element.getBoundingClientRect()
      return { x: x + width / 2, y: y + height / 2 }
    }, target, nth)
  }

  mouse(type, point) {
    return this.send("Input.dispatchMouseEvent", { type, ...point, button: "left", clickCount: 1 })
  }

  async click(target) {
    const point = await this.middleOf(target)
    for (const type of ["mousePressed", "mouseReleased"]) await this.mouse(type, point)
    await this.drawn()
  }

  // A key is a digit or a name such as "Enter".
  async press(...keys) {
    for (const key of keys) {
      const text = key === "Enter" ? "\r" : key
      await this.send("Input.dispatchKeyEvent", { type: "keyDown", key, text })
      await this.send("Input.dispatchKeyEvent", { type: "keyUp", key })
      await this.drawn()
    }
  }

  // The name of the field that has the cursor.
  cursor() { return this.run(() => document.querySelector("input:focus")?.ariaLabel) }

  // The note's lines about the sums.
  async note() {
    await this.click(button("Note for the teacher"))
    const [note] = await this.texts(".note")
    await this.click(labeled("Close"))
    return note.split("\n").slice(1)
  }
}
