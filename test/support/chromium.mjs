// Serves the built site on the loopback address, and opens it in Chromium.
import { spawn } from "node:child_process"
import { once } from "node:events"
import { existsSync } from "node:fs"
import { mkdtemp, readFile, rm } from "node:fs/promises"
import { createServer } from "node:http"
import { tmpdir } from "node:os"
import { delimiter, extname, join } from "node:path"

const contentTypes = { ".html": "text/html", ".js": "text/javascript", ".css": "text/css" }

async function serve(folder) {
  const server = createServer(async (request, response) => {
    const { pathname } = new URL(request.url, "http://127.0.0.1")
    const file = join(folder, pathname === "/" ? "index.html" : pathname)
    if (!existsSync(file)) return response.writeHead(404).end()
    response.writeHead(200, { "content-type": contentTypes[extname(file)] ?? "text/plain" })
    response.end(await readFile(file))
  })
  await once(server.listen(0, "127.0.0.1"), "listening")
  return server
}

function findChromium() {
  const names = ["chrome-headless-shell", "chromium", "chromium-browser", "google-chrome"]
  const onPath = process.env.PATH.split(delimiter).flatMap(dir => names.map(name => join(dir, name)))
  const found = process.env.CHROME_PATH ?? onPath.find(path => existsSync(path))
  if (!found) throw new Error("Chromium isn't on PATH, and CHROME_PATH isn't set.")
  return found
}

// Speaks the DevTools protocol, in which each message is JSON that ends with a zero byte.
function connect(chromium) {
  const waiting = new Map()
  let unread = "", lastId = 0
  chromium.stdio[4].setEncoding("utf8").on("data", text => {
    const pieces = text.split("\0")
    pieces[0] = unread + pieces[0]
    unread = pieces.pop()
    for (const message of pieces.map(piece => JSON.parse(piece))) waiting.get(message.id)?.(message)
  })
  chromium.on("exit", () => waiting.forEach(answer => answer({ error: { message: "Chromium quit" } })))

  return async (method, params, sessionId) => {
    const id = ++lastId
    chromium.stdio[3].write(JSON.stringify({ id, method, params, sessionId }) + "\0")
    const { result, error } = await new Promise(answer => waiting.set(id, answer))
    if (error) throw new Error(`${method}: ${error.message}`)
    return result
  }
}

export async function openSite(folder) {
  const profile = await mkdtemp(join(tmpdir(), "pond-"))
  const flags = ["--headless", "--mute-audio", "--remote-debugging-pipe", `--user-data-dir=${profile}`]
  if (process.env.STET_NO_BROWSER_SANDBOX === "1") flags.push("--no-sandbox")
  const chromium = spawn(findChromium(), [...flags, "--disable-background-networking"], {
    stdio: ["ignore", "ignore", "ignore", "pipe", "pipe"],
    timeout: 5 * 60_000,
  })
  const exited = once(chromium, "exit")
  const send = connect(chromium)
  const server = await serve(folder)

  return {
    // Opens a tab with nothing saved, in which the preamble runs before the page does.
    async visit(query, preamble) {
      const { browserContextId } = await send("Target.createBrowserContext")
      const { targetId } = await send("Target.createTarget", { url: "about:blank", browserContextId })
      const { sessionId } = await send("Target.attachToTarget", { targetId, flatten: true })
      const tab = {
        send: (method, params) => send(method, params, sessionId),
        close: () => send("Target.disposeBrowserContext", { browserContextId }),
        async run(expression) {
          const how = { awaitPromise: true, returnByValue: true, userGesture: true }
          const { result, exceptionDetails } = await tab.send("Runtime.evaluate", { expression, ...how })
          if (exceptionDetails) throw new Error(result.description)
          return result.value
        },
      }

      await tab.send("Page.enable")
      await tab.send("Page.addScriptToEvaluateOnNewDocument", { source: preamble })
      await tab.send("Page.navigate", { url: `http://127.0.0.1:${server.address().port}/${query}` })
      while (!(await tab.run(`document.querySelector(".pool") !== null`))) {
        await new Promise(go => setTimeout(go, 50))
      }

      return tab
    },

    async close() {
      server.close()
      server.closeAllConnections()
      chromium.kill()
      await exited
      await rm(profile, { recursive: true, force: true, maxRetries: 10 })
    },
  }
}
