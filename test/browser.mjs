// Drives the built page in Chromium, on the real clock, for the scripts beside this file. Stet's own
// page tests can't look at the page in the middle of an animation, or in a contrast theme.
import { spawn } from "node:child_process"
import { mkdtempSync, readFileSync, rmSync } from "node:fs"
import { createServer } from "node:http"
import { tmpdir } from "node:os"
import { extname, join } from "node:path"

const types = { ".html": "text/html", ".js": "text/javascript", ".css": "text/css", ".svg": "image/svg+xml" }

const thu = JSON.parse(readFileSync(new URL("../site/src/playing/thu.json", import.meta.url)))

// Thu's life as the browser stores it, after some seasons and then some more steps.
export function thuAfter(seasons, ...more) {
  const steps = thu.seasons.slice(0, seasons)
    .flatMap(({ door, way }) => [...(door === undefined ? [] : [{ visit: door }]), { choose: way }, "go_on"])
  const { name, vows, seed } = thu
  return JSON.stringify({ game: { name, vows, seed, steps: ["start_asking", ...steps, ...more] } })
}

export const middleOf = box => ({ x: box.x + box.width / 2, y: box.y + box.height / 2 })

// How far apart two colors are, from 0 to 255.
export const distance = (one, other) => Math.max(...[0, 1, 2].map(i => Math.abs(one[i] - other[i])))

// How many of a box's pixels pass a test of their x and y.
export function countIn(box, test) {
  let count = 0
  for (let y = Math.ceil(box.top); y < box.bottom; y++) {
    for (let x = Math.ceil(box.left); x < box.right; x++) count += test(x, y)
  }
  return count
}

function serveSite() {
  const server = createServer((request, response) => {
    const path = new URL(request.url, "http://site").pathname.replace(/^\/$/, "/index.html")
    try {
      const body = readFileSync(join(process.env.SITE, path))
      response.writeHead(200, { "content-type": types[extname(path)] ?? "text/plain" }).end(body)
    } catch {
      response.writeHead(404).end()
    }
  })
  return new Promise(resolve => server.listen(0, "127.0.0.1", () => resolve(server)))
}

// Chromium's own protocol, which is JSON over a pair of pipes.
function connect(chromium) {
  const waiting = new Map()
  let count = 0, unread = ""
  chromium.stdio[4].setEncoding("utf8").on("data", chunk => {
    const messages = (unread + chunk).split("\0")
    unread = messages.pop()
    for (const message of messages.map(it => JSON.parse(it))) waiting.get(message.id)?.(message)
  })
  return (method, params = {}, sessionId) => new Promise((resolve, reject) => {
    waiting.set(++count, ({ result, error }) => error ? reject(Error(error.message)) : resolve(result))
    chromium.stdio[3].write(JSON.stringify({ id: count, method, params, sessionId }) + "\0")
  })
}

class Tab {
  constructor(send) { this.send = send }

  // Calls a function in the page, and waits for its result.
  async run(code, ...values) {
    const expression = `(${code})(...${JSON.stringify(values)})`
    const answer = await this.send("Runtime.evaluate", { expression, awaitPromise: true, returnByValue: true })
    if (answer.exceptionDetails) throw Error(answer.exceptionDetails.exception.description)
    return answer.result.value
  }

  drawn() { return this.run(() => new Promise(done => requestAnimationFrame(() => requestAnimationFrame(done)))) }

  // Skips to the end of whatever is fading or sliding into place.
  async settle() {
    await this.drawn()
    await this.run(() => document.getAnimations()
      .filter(it => it.effect.getComputedTiming().endTime < Infinity)
      .forEach(it => it.finish()))
  }

  // Shows a saved life, as if another tab had just saved it.
  async show(life) {
    await this.run(life => {
      localStorage.life = life
      dispatchEvent(new StorageEvent("storage", { key: "life", newValue: life, storageArea: localStorage }))
    }, life)
    await this.settle()
  }

  async press(selector) {
    await this.run(selector => document.querySelector(selector).click(), selector)
    await this.drawn()
  }

  // Where each match is, in the window.
  boxes(selector) {
    return this.run(selector => [...document.querySelectorAll(selector)].map(it => it.getBoundingClientRect().toJSON()), selector)
  }

  // The window as it's painted. `at(x, y)` gives a pixel's red, green and blue.
  async picture() {
    await this.drawn()
    const { data } = await this.send("Page.captureScreenshot", { optimizeForSpeed: true })
    const { width, bytes } = await this.run(async data => {
      const image = await createImageBitmap(new Blob([Uint8Array.fromBase64(data)]))
      const canvas = new OffscreenCanvas(image.width, image.height).getContext("2d")
      canvas.drawImage(image, 0, 0)
      const { buffer } = canvas.getImageData(0, 0, image.width, image.height).data
      return { width: image.width, bytes: new Uint8Array(buffer).toBase64() }
    }, data)
    const pixels = Buffer.from(bytes, "base64")
    return { at: (x, y) => pixels.subarray(4 * (Math.floor(y) * width + Math.floor(x))).subarray(0, 3) }
  }

  // A contrast theme, "light" or "dark", or none.
  async setContrast(theme) {
    const features = [{ name: "forced-colors", value: "active" }, { name: "prefers-color-scheme", value: theme }]
    await this.send("Emulation.setEmulatedMedia", { features: theme ? features : [] })
    await this.settle()
  }

  async pointAt({ x, y }) {
    await this.send("Input.dispatchMouseEvent", { type: "mouseMoved", x, y })
    await this.settle()
  }

  async clickAt({ x, y }) {
    for (const type of ["mousePressed", "mouseReleased"]) {
      await this.send("Input.dispatchMouseEvent", { type, x, y, button: "left", clickCount: 1 })
    }
    await this.drawn()
  }
}

// Opens the page, and gives `script` the tab and a way to report what's wrong.
export async function inChromium(script) {
  const [server, profile] = [await serveSite(), mkdtempSync(join(tmpdir(), "lane-"))]
  const flags = ["--headless", "--no-sandbox", "--remote-debugging-pipe", `--user-data-dir=${profile}`]
  const chromium = spawn(process.env.CHROME_PATH || process.env.CHROME || "chromium", flags, {
    stdio: ["ignore", "ignore", "ignore", "pipe", "pipe"],
    timeout: 300_000,
  })
  const [call, closed] = [connect(chromium), new Promise(done => chromium.on("close", done))]
  server.unref()

  try {
    const { targetId } = await call("Target.createTarget", { url: "about:blank" })
    const { sessionId } = await call("Target.attachToTarget", { targetId, flatten: true })
    const tab = new Tab((method, params) => call(method, params, sessionId))
    await tab.send("Emulation.setDeviceMetricsOverride", { width: 1280, height: 800, deviceScaleFactor: 1, mobile: false })
    await tab.send("Page.navigate", { url: `http://127.0.0.1:${server.address().port}/` })
    while (!await tab.run(() => !!document.querySelector(".street"))) await tab.drawn()

    await script(tab, fault => {
      console.error(fault)
      process.exitCode = 1
    })
  } finally {
    call("Browser.close")
    await closed
    rmSync(profile, { recursive: true, force: true, maxRetries: 5 })
  }
}
