// Serves the built editor until the script ends, and opens it in a tab.
import { once } from "node:events"
import { readFile } from "node:fs/promises"
import { createServer } from "node:http"
import { extname, join } from "node:path"

const types = { ".html": "text/html", ".js": "text/javascript", ".css": "text/css" }

const server = createServer((request, response) => {
  const path = new URL(request.url, "http://127.0.0.1").pathname.replace(/\/$/, "/index.html")
  const headers = { "content-type": types[extname(path)] ?? "text/plain" }
  readFile(join(process.env.SITE, path)).then(
    body => response.writeHead(200, headers).end(body),
    () => response.writeHead(404).end(),
  )
})

await once(server.listen(0, "127.0.0.1").unref(), "listening")

// With no story, it shows the sample.
export async function openEditor(tab, story) {
  const load = async () => {
    await tab.visit(`http://127.0.0.1:${server.address().port}/`)
    await tab.run(async () => {
      while (!document.querySelector(".glass")) await new Promise(requestAnimationFrame)
    })
  }

  await tab.resize(1280, 800)
  await load()
  await tab.run(() => localStorage.clear())
  if (story) await tab.run(saved => localStorage.setItem("story", saved), JSON.stringify(story))
  await load()
}
