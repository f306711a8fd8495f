#!/usr/bin/env node
// Page tests have no scroll bars that take up room, so this opens the built site in a Chromium that
// has them. After a crash the page is longer than these windows, and the board mustn't have moved.
import assert from "node:assert/strict"
import { spawn } from "node:child_process"
import { once } from "node:events"
import { mkdtempSync, readFile } from "node:fs"
import { rm } from "node:fs/promises"
import { createServer } from "node:http"
import { tmpdir } from "node:os"
import { extname, join } from "node:path"
import { setTimeout as sleep } from "node:timers/promises"

const { SITE, CHROME, CHROME_PATH, STET_NO_BROWSER_SANDBOX } = process.env
const types = { ".html": "text/html", ".css": "text/css", ".js": "text/javascript" }

const server = createServer((request, response) => {
  const path = new URL(request.url, "http://site").pathname.replace(/\/$/, "/index.html")
  readFile(join(SITE, path), (error, body) => {
    response.writeHead(error ? 404 : 200, { "content-type": types[extname(path)] ?? "" }).end(body)
  })
}).listen(0, "127.0.0.1")
await once(server, "listening")

const profile = mkdtempSync(join(tmpdir(), "scroll-bars-"))
const flags = ["--headless", "--remote-debugging-pipe", `--user-data-dir=${profile}`]
if (STET_NO_BROWSER_SANDBOX) flags.push("--no-sandbox")
const chromium = spawn(CHROME ?? CHROME_PATH ?? "chromium", flags, {
  stdio: ["ignore", "ignore", "ignore", "pipe", "pipe"],
  timeout: 240_000,
})

const waiting = new Map()
let unread = ""
chromium.stdio[4].setEncoding("utf8").on("data", text => {
  const messages = (unread + text).split("\0")
  unread = messages.pop()
  for (const message of messages.map(it => JSON.parse(it))) waiting.get(message.id)?.(message)
})

async function send(method, params, sessionId) {
  const id = waiting.size + 1
  chromium.stdio[3].write(JSON.stringify({ id, method, params, sessionId }) + "\0")
  const { result, error } = await new Promise(resolve => waiting.set(id, resolve))
  assert.ifError(error)
  return result
}

async function check(width, height) {
  const { browserContextId } = await send("Target.createBrowserContext")
  const { targetId } = await send("Target.createTarget", { url: "about:blank", browserContextId })
  const { sessionId } = await send("Target.attachToTarget", { targetId, flatten: true })
  const tell = (method, params) => send(method, params, sessionId)
  const ask = async expression =>
    (await tell("Runtime.evaluate", { expression, returnByValue: true })).result.value
  const board = () => ask(`document.querySelector("canvas").getBoundingClientRect().toJSON()`)
  const mouse = (type, x, y) =>
    tell("Input.dispatchMouseEvent", { type, x, y, button: "left", clickCount: 1 })
  const press = key => tell("Input.dispatchKeyEvent", { type: "keyDown", key })

  async function waitFor(text) {
    for (let tries = 0; tries < 600; tries++) {
      if (await ask(`document.body?.innerText.includes("${text}")`)) return
      await sleep(50)
    }
    assert.fail(`the page never said "${text}"`)
  }

  await tell("Emulation.setDeviceMetricsOverride", { width, height, deviceScaleFactor: 1, mobile: false })
  await tell("Page.navigate", { url: `http://127.0.0.1:${server.address().port}/#borrowed-time` })
  await waitFor("No crash yet")
  await press("8")
  await waitFor("take pieces off")

  // The Eraser is held 6 pixels inside the right edge of L7 until the crash, and dragged to row 9.
  const before = await board(), scale = before.width / 1080
  assert.ok(before.height >= 260, "the board is too small")
  const x = before.x + (96 + 12 * 60) * scale - 6
  const row = number => before.y + (24 + (number - 0.5) * 60) * scale
  await mouse("mousePressed", x, row(7))
  await press("s")
  await waitFor("Crash!")
  assert.ok(await ask("document.documentElement.clientWidth < innerWidth"), "there's no scroll bar")
  assert.deepEqual(await board(), before)
  await mouse("mouseMoved", x, row(9))
  await mouse("mouseReleased", x, row(9))
  await waitFor("The track is open")
  await waitFor("L9: empty")
  assert.deepEqual(await board(), before)
  await press("?")
  await waitFor("Back to the marbles")
  assert.deepEqual(await board(), before)
  await send("Target.disposeBrowserContext", { browserContextId })
}

try {
  for (const size of [[1280, 720], [1536, 730], [1100, 740], [667, 375]]) await check(...size)
} finally {
  send("Browser.close")
  await once(chromium, "close")
  server.close()
  await rm(profile, { recursive: true, force: true, maxRetries: 10 })
}
