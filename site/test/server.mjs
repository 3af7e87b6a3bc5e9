// Serves the built editor until the script ends.
import { once } from "node:events"
import { readFile } from "node:fs/promises"
import { createServer } from "node:http"
import { extname, join } from "node:path"

const types = {
  ".html": "text/html",
  ".js": "text/javascript",
  ".css": "text/css",
  ".svg": "image/svg+xml",
}

const server = createServer((request, response) => {
  const path = new URL(request.url, "http://127.0.0.1").pathname.replace(/\/$/, "/index.html")
  const headers = { "content-type": types[extname(path)] ?? "text/plain" }
  readFile(join(process.env.SITE, path)).then(
    body => response.writeHead(200, headers).end(body),
    () => response.writeHead(404).end(),
  )
})

await once(server.listen(0, "127.0.0.1").unref(), "listening")

export const editorAddress = `http://127.0.0.1:${server.address().port}/`
