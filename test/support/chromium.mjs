// Serves the built site on the loopback address, and drives it in a headless Chromium.
import { spawn } from "node:child_process"
import { once } from "node:events"
import { existsSync } from "node:fs"
import { mkdtemp, readFile, rm } from "node:fs/promises"
import { createServer } from "node:http"
import { tmpdir } from "node:os"
import { delimiter, extname, join } from "node:path"

const contentTypes = { ".html": "text/html", ".js": "text/javascript", ".svg": "image/svg+xml" }

// `prelude` is a script that runs in each page before the page's own.
export async function openSite(folder, prelude) {
  const profile = await mkdtemp(join(tmpdir(), "pans-"))
  const flags = ["--headless", "--remote-debugging-pipe", `--user-data-dir=${profile}`]

  // Chromium has no sandbox for root.
  if (process.getuid() === 0 || process.env.STET_NO_BROWSER_SANDBOX) flags.push("--no-sandbox")
  const stdio = ["ignore", "ignore", "ignore", "pipe", "pipe"]
  const chromium = spawn(findChromium(), flags, { stdio })
  const exited = once(chromium, "exit")
  const send = connect(chromium, exited)
  const server = await serve(folder)

  return {
    // Each page has storage of its own. `run` evaluates JavaScript in it, and `ask` sends it one of
    // the DevTools protocol's commands.
    async visit(address) {
      const { browserContextId } = await send("Target.createBrowserContext")
      const { targetId } = await send("Target.createTarget", { url: "about:blank", browserContextId })
      const { sessionId } = await send("Target.attachToTarget", { targetId, flatten: true })
      const url = `http://127.0.0.1:${server.address().port}${address}`
      const ask = (method, params) => send(method, params, sessionId)
      await ask("Page.enable")
      await ask("Page.addScriptToEvaluateOnNewDocument", { source: prelude })
      await ask("Page.navigate", { url })

      async function run(expression) {
        const request = { expression, awaitPromise: true, returnByValue: true }
        const { result, exceptionDetails } = await ask("Runtime.evaluate", request)
        if (exceptionDetails) throw new Error(result.description)
        return result.value
      }

      return { run, ask }
    },

    async close() {
      server.close()
      send("Browser.close").catch(() => {})
      await exited
      await rm(profile, { recursive: true, force: true, maxRetries: 10 })
    },
  }
}

function findChromium() {
  const names = ["chromium", "chromium-browser", "google-chrome"]
  const folders = process.env.PATH.split(delimiter)
  const paths = folders.flatMap(folder => names.map(name => join(folder, name)))
  const found = process.env.CHROME_PATH ?? paths.find(path => existsSync(path))
  if (!found) throw new Error("Chromium isn't on the PATH, and CHROME_PATH isn't set.")
  return found
}

async function serve(folder) {
  const server = createServer(async (request, response) => {
    const { pathname } = new URL(request.url, "http://127.0.0.1")
    const file = join(folder, pathname === "/" ? "index.html" : pathname)
    if (!existsSync(file)) return response.writeHead(404).end()
    response.writeHead(200, { "content-type": contentTypes[extname(file)] ?? "text/plain" })
    response.end(await readFile(file))
  })

  await once(server.listen(0, "127.0.0.1"), "listening")
  return server
}

// The DevTools protocol is JSON, with a zero byte after each message.
function connect(chromium, exited) {
  const [, , , requests, replies] = chromium.stdio
  const waiting = new Map()
  let lastId = 0
  let unread = ""
  replies.setEncoding("utf8").on("data", chunk => {
    unread += chunk
    if (!chunk.includes("\0")) return
    const messages = unread.split("\0")
    unread = messages.pop()
    for (const reply of messages.map(text => JSON.parse(text))) waiting.get(reply.id)?.(reply)
  })

  const gone = exited.then(() => ({ error: { message: "Chromium has exited" } }))
  return async (method, params = {}, sessionId = undefined) => {
    const id = ++lastId
    const reply = new Promise(resolve => waiting.set(id, resolve))
    requests.write(JSON.stringify({ id, method, params, sessionId }) + "\0")
    const { result, error } = await Promise.race([reply, gone])
    waiting.delete(id)
    if (error) throw new Error(`${method}: ${error.message}`)
    return result
  }
}
