// A 375 by 600 touch screen in Chromium, showing the built site. It's for what a page test can't do,
// which is to slow the processor, block the storage or the clipboard, and read colors.
import { spawn } from "node:child_process"
import { once } from "node:events"
import { mkdtemp, readFile, rm } from "node:fs/promises"
import { createServer } from "node:http"
import { tmpdir } from "node:os"
import { extname, join } from "node:path"
import { after } from "node:test"
import { setTimeout as sleep } from "node:timers/promises"

const types = { ".html": "text/html", ".js": "text/javascript", ".css": "text/css" }

const server = createServer(async (request, response) => {
  const path = new URL(request.url, "http://site").pathname.replace(/\/$/, "/index.html")
  const body = await readFile(join(process.env.SITE, path)).catch(() => null)
  response.writeHead(body ? 200 : 404, { "content-type": types[extname(path)] ?? "text/plain" })
  response.end(body)
})
await once(server.listen(0, "127.0.0.1"), "listening")

// So the script ends, and fails, if Chromium does.
server.unref()

const profile = await mkdtemp(join(tmpdir(), "phone-"))
const chromium = spawn(
  process.env.CHROME_PATH || process.env.CHROME || "chromium",
  ["--headless", "--no-sandbox", "--remote-debugging-pipe", `--user-data-dir=${profile}`],
  { stdio: ["ignore", "ignore", "ignore", "pipe", "pipe"], timeout: 600_000 },
)

after(async () => {
  await Promise.all([once(chromium, "exit"), send("Browser.close")])
  await rm(profile, { recursive: true, maxRetries: 10 })
})

// The DevTools protocol's messages are JSON, and each ends with a zero byte.
const repliers = []
let unread = ""
chromium.stdio[4].setEncoding("utf8").on("data", text => {
  const messages = (unread + text).split("\0")
  unread = messages.pop()
  for (const message of messages.map(json => JSON.parse(json))) repliers[message.id]?.(message)
})

async function send(method, params = {}, sessionId) {
  const { result, error } = await new Promise(resolve => {
    const id = repliers.push(resolve) - 1
    chromium.stdio[3].write(JSON.stringify({ id, method, params, sessionId }) + "\0")
  })
  if (error) throw new Error(`${method}: ${error.message}`)
  return result
}

// It has nothing saved, and is closed when the test ends.
export async function openPhone(test) {
  const { browserContextId } = await send("Target.createBrowserContext")
  test.after(() => send("Target.disposeBrowserContext", { browserContextId }))
  const { targetId } = await send("Target.createTarget", { url: "about:blank", browserContextId })
  const { sessionId } = await send("Target.attachToTarget", { targetId, flatten: true })
  const phone = new Phone((method, params) => send(method, params, sessionId))
  const screen = { width: 375, height: 600, deviceScaleFactor: 2, mobile: true }
  await phone.send("Emulation.setDeviceMetricsOverride", screen)
  await phone.send("Emulation.setTouchEmulationEnabled", { enabled: true })
  await phone.send("Page.enable")
  return phone
}

class Phone {
  constructor(send) {
    this.send = send
  }

  // Calls a function in the page.
  async run(code, ...values) {
    const expression = `(${code})(...${JSON.stringify(values)})`
    const reply = await this.send("Runtime.evaluate", { expression, awaitPromise: true, returnByValue: true })
    if (reply.exceptionDetails) throw new Error(reply.exceptionDetails.exception.description)
    return reply.result.value
  }

  texts(selector) {
    return this.run(query => [...document.querySelectorAll(query)].map(it => it.textContent), selector)
  }

  // The five walls, with "_" for a bare peg.
  walls() {
    return this.run(() => {
      const letter = peg => peg.ariaLabel.match(/: ([A-Z])/)?.[1] ?? "_"
      const boards = [...document.querySelectorAll(".board")]
      return boards.map(board => [...board.children].map(letter).join("")).join(" ")
    })
  }

  async visit(address) {
    await this.send("Page.navigate", { url: `http://127.0.0.1:${server.address().port}${address}` })
    while ((await this.texts(".peg")).length === 0) await sleep(20)
  }

  async type(word) {
    for (const key of word) {
      await this.send("Input.dispatchKeyEvent", { type: "keyDown", key, text: key })
      await this.send("Input.dispatchKeyEvent", { type: "keyUp", key })
    }
  }

  // This is what the browser does once its settings block a site's storage.
  blockStorage() {
    const source = `for (const area of ["localStorage", "sessionStorage"]) {
      Object.defineProperty(window, area, { get() { throw new DOMException("", "SecurityError") } })
    }`
    return this.send("Page.addScriptToEvaluateOnNewDocument", { source })
  }

  // This is what the browser does once its settings deny a site the clipboard.
  blockClipboard() {
    const source = `navigator.clipboard.writeText = () => Promise.reject(new DOMException("", "NotAllowedError"))`
    return this.send("Page.addScriptToEvaluateOnNewDocument", { source })
  }

  slowDown(rate) {
    return this.send("Emulation.setCPUThrottlingRate", { rate })
  }

  draw() {
    return this.run(() => new Promise(done => requestAnimationFrame(() => requestAnimationFrame(done))))
  }

  // Waits out the half second in which another tap in the same place would be ignored.
  async settle() {
    await this.draw()
    await this.run(() => new Promise(done => setTimeout(done, 600)))
  }

  // Scrolls to the button that has this label, and gives its middle.
  async find(label) {
    const point = await this.run(label => {
      const buttons = [...document.querySelectorAll("button")]
      const button = buttons.find(it => (it.ariaLabel ?? it.textContent) === label)
      button.scrollIntoView({ block: "nearest" })
      const { x, y, width, height } = button.getBoundingClientRect()
      return { x: x + width / 2, y: y + height / 2 }
    }, label)
    await this.draw()
    return point
  }

  async touch(point) {
    await this.send("Input.dispatchTouchEvent", { type: "touchStart", touchPoints: [point] })
    await this.send("Input.dispatchTouchEvent", { type: "touchEnd", touchPoints: [] })
  }

  async tap(label) {
    await this.touch(await this.find(label))
    await this.draw()
  }

  // The gap begins when the page has taken the first tap, so a busy page gets the second late.
  async doubleTap(label) {
    const point = await this.find(label)
    await this.touch(point)
    await sleep(180)
    await this.touch(point)
    await this.draw()
  }
}
