// Serves the built site, and drives one tab of Chromium, for what Stet's own tabs can't emulate.
import { spawn } from "node:child_process"
import { once } from "node:events"
import { mkdtempSync, readFileSync, rmSync } from "node:fs"
import { createServer } from "node:http"
import { tmpdir } from "node:os"
import { extname, join } from "node:path"

const types = { ".html": "text/html", ".js": "text/javascript", ".svg": "image/svg+xml" }

function serve(request, response) {
  const path = new URL(request.url, "http://site").pathname.replace(/^\/$/, "/index.html")
  try {
    const body = readFileSync(join(process.env.SITE, path))
    response.writeHead(200, { "content-type": types[extname(path)] ?? "text/plain" }).end(body)
  } catch {
    response.writeHead(404).end()
  }
}

// Returns a function that makes a call of the DevTools protocol, over the browser's two pipes.
function connect(browser) {
  const waiting = new Map()
  let calls = 0, unread = ""
  browser.stdio[4].setEncoding("utf8").on("data", text => {
    const messages = (unread + text).split("\0")
    unread = messages.pop()
    for (const reply of messages.map(JSON.parse)) waiting.get(reply.id)?.(reply)
  })

  return (method, params, sessionId) => new Promise((resolve, reject) => {
    waiting.set(++calls, ({ result, error }) => error ? reject(Error(error.message)) : resolve(result))
    browser.stdio[3].write(JSON.stringify({ id: calls, method, params, sessionId }) + "\0")
  })
}

export async function withTab(use) {
  const server = createServer(serve).listen(0, "127.0.0.1")
  await once(server, "listening")
  const profile = mkdtempSync(join(tmpdir(), "town-"))
  const browser = spawn(
    process.env.CHROME_PATH ?? process.env.CHROME ?? "chromium",
    ["--headless", "--no-sandbox", "--remote-debugging-pipe", `--user-data-dir=${profile}`],
    { stdio: ["ignore", "ignore", "ignore", "pipe", "pipe"], timeout: 300_000 },
  )

  const [call, closed] = [connect(browser), once(browser, "exit")]
  const { targetId } = await call("Target.createTarget", { url: "about:blank" })
  const { sessionId } = await call("Target.attachToTarget", { targetId, flatten: true })
  const send = (method, params) => call(method, params, sessionId)

  // Calls a function in the page.
  async function run(code, ...args) {
    const expression = `(${code})(...${JSON.stringify(args)})`
    const reply = await send("Runtime.evaluate", { expression, awaitPromise: true, returnByValue: true })
    if (reply.exceptionDetails) throw Error(reply.result.description)
    return reply.result.value
  }

  const click = selector => run(async selector => {
    while (!document.querySelector(selector)) await new Promise(requestAnimationFrame)
    document.querySelector(selector).dispatchEvent(new PointerEvent("click", { bubbles: true }))
    for (const _ of [1, 2]) await new Promise(requestAnimationFrame)
  }, selector)

  // Opens an address in a browser that has saved nothing.
  async function visit(address) {
    const origin = `http://127.0.0.1:${server.address().port}`
    await send("Storage.clearDataForOrigin", { origin, storageTypes: "local_storage" })
    await send("Page.navigate", { url: origin + address })
  }

  try {
    await Promise.race([
      use({ send, run, click, visit }),
      closed.then(() => Promise.reject(Error("Chromium stopped"))),
    ])
  } finally {
    call("Browser.close")
    await closed
    server.close()
    rmSync(profile, { recursive: true, force: true, maxRetries: 5 })
  }
}
