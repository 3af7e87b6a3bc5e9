// Just enough of the DevTools protocol to open a tab and run a function in it.
import { spawn, spawnSync } from "node:child_process"
import { once } from "node:events"
import { mkdtempSync, rmSync } from "node:fs"
import { tmpdir } from "node:os"
import { join } from "node:path"
import * as inBrowser from "./in_browser.mjs"

const helpers = Object.entries(inBrowser).map(([name, helper]) => `const ${name} = ${helper};`)

function findChromium() {
  const names = [process.env.CHROME_PATH, "chromium", "chromium-browser", "google-chrome"]
  const found = names.find(name => name && !spawnSync(name, ["--version"]).error)
  if (!found) throw new Error("This needs Chromium, on the PATH or in CHROME_PATH.")
  return found
}

export async function withChromium(work, { hasScrollbars = false } = {}) {
  const profile = mkdtempSync(join(tmpdir(), "chromium-"))
  const flags = ["--headless", "--remote-debugging-pipe"]
  if (!hasScrollbars) flags.push("--hide-scrollbars")
  flags.push("--disable-background-networking", `--user-data-dir=${profile}`)

  // Root can't have Chromium's sandbox. Only this project's own pages are opened.
  if (process.getuid?.() === 0) flags.push("--no-sandbox")

  const stdio = ["ignore", "ignore", "ignore", "pipe", "pipe"]
  const child = spawn(findChromium(), flags, { stdio })
  const exit = once(child, "exit")
  const browser = connect(child)
  try {
    await work(await openTab(browser))
  } finally {
    // If it were killed, its helpers might still be writing to the profile as that's removed.
    browser.send("Browser.close").catch(() => child.kill())
    await exit
    rmSync(profile, { recursive: true, force: true, maxRetries: 10 })
  }
}

function connect(child) {
  const waiting = new Map()
  let lastId = 0
  let unread = ""
  child.stdio[4].setEncoding("utf8").on("data", text => {
    const messages = (unread + text).split("\0")
    unread = messages.pop()
    for (const message of messages.map(each => JSON.parse(each))) {
      waiting.get(message.id ?? message.method)?.(message)
    }
  })
  child.on("exit", () => waiting.forEach(answer => answer({ error: { message: "Chromium quit" } })))

  // Waits for the reply with this id, or for the event with this name.
  const next = key => new Promise(resolve => waiting.set(key, resolve))

  async function send(method, params, sessionId) {
    const id = ++lastId
    child.stdio[3].write(JSON.stringify({ id, method, params, sessionId }) + "\0")
    const reply = await next(id)
    if (reply.error) throw new Error(`${method}: ${reply.error.message}`)
    return reply.result
  }

  return { send, next }
}

async function openTab({ send, next }) {
  await send("Browser.setDownloadBehavior", { behavior: "deny" })
  const { targetId } = await send("Target.createTarget", { url: "about:blank" })
  const { sessionId } = await send("Target.attachToTarget", { targetId, flatten: true })
  const command = (method, params) => send(method, params, sessionId)
  await command("Page.enable")

  // The function is sent as text, so it can use only its arguments, the page's globals and the
  // helpers of in_browser.mjs.
  async function run(inPage, ...args) {
    const expression = `{ ${helpers.join("\n")} (${inPage})(...${JSON.stringify(args)}) }`
    const request = { expression, awaitPromise: true, returnByValue: true }
    const reply = await command("Runtime.evaluate", request)
    if (reply.exceptionDetails) throw new Error(reply.exceptionDetails.exception.description)
    return reply.result.value
  }

  return {
    run,
    command,
    visit: url => Promise.all([next("Page.loadEventFired"), command("Page.navigate", { url })]),
    turnWheel: ({ x, y }, deltaY, withCtrl) =>
      command("Input.dispatchMouseEvent", {
        type: "mouseWheel",
        x,
        y,
        deltaX: 0,
        deltaY,
        modifiers: withCtrl ? 2 : 0,
      }),
    resize: (width, height) =>
      command("Emulation.setDeviceMetricsOverride", {
        width,
        height,
        deviceScaleFactor: 1,
        mobile: false,
      }),
  }
}
