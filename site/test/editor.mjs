// Opens the built editor in a tab, and works it.
import { rmSync } from "node:fs"
import { mkdtemp, writeFile } from "node:fs/promises"
import { tmpdir } from "node:os"
import { join } from "node:path"
import { pathToFileURL } from "node:url"
import { all, nextTask, press, waitFor, wheelTo } from "./in_browser.mjs"
import { editorAddress } from "./server.mjs"

// With no story, it shows the sample.
export async function openEditor(tab, story) {
  const load = async () => {
    await tab.visit(editorAddress)
    await tab.run(waitFor, ".glass")
  }

  await tab.resize(1280, 800)
  await load()
  await tab.run(() => localStorage.clear())
  if (story) await tab.run(saved => localStorage.setItem("story", saved), JSON.stringify(story))
  await load()
  await tab.run(expectPictures)
}

// Downloads the open story's page, and gives its address on disk.
export async function savePage(tab) {
  const folder = await mkdtemp(join(tmpdir(), "story-"))
  process.on("exit", () => rmSync(folder, { recursive: true })).setMaxListeners(0)
  await writeFile(join(folder, "story.html"), await tab.run(download, "Page", "Download page"))
  return pathToFileURL(join(folder, "story.html")).href
}

// The rest of these run in the browser.

async function expectPictures() {
  for (const src of new Set(all(".glass image").map(image => image.getAttribute("href")))) {
    await Object.assign(new Image(), { src }).decode().catch(() => {
      throw new Error(`The picture at ${src} is broken.`)
    })
  }
}

export async function download(format, button) {
  const file = new Promise(resolve => {
    const create = URL.createObjectURL
    URL.createObjectURL = blob => (resolve(blob), create(blob))
  })

  for (const text of ["Export", format, button, "Close"]) await press(text)
  return (await file).text()
}

// What a preview draws: each block's box and lines, and its look at many scroll positions.
export async function watchPreview(device) {
  const numbers = text => text.replaceAll(",", "").match(/-?[\d.]+/g).map(Number)
  const glass = document.querySelector(`[aria-label="${device} preview"]`)
  async function scrollTo(scroll) {
    wheelTo(glass, scroll)
    await nextTask()
    if (Number(glass.ariaValueNow) !== scroll) throw new Error(`It didn't scroll to ${scroll}.`)
  }

  // getBBox would also count the tip of an f, which reaches past its line's end.
  function measureLine(line) {
    const [x, middle] = ["x", "y"].map(name => Number(line.getAttribute(name)))
    const width = line.getComputedTextLength()
    const left = line.getAttribute("text-anchor") === "middle" ? x - width / 2 : x
    return { text: line.textContent, left, width, middle }
  }

  await press(device)
  const [, , width, height] = numbers(glass.querySelector("svg").getAttribute("viewBox"))
  const boxes = []
  for (const rows of all("[data-rows]")) {
    rows.querySelector(".name").click()
    await nextTask()
    await scrollTo(0)
    const outline = glass.querySelector(".outline").style
    const pixels = (side, whole) => Math.round((parseFloat(outline[side]) * whole) / 100)
    boxes.push({
      id: Number(rows.dataset.rows),
      isPinned: rows.querySelector(".bar-pin") !== null,
      left: pixels("left", width),
      top: pixels("top", height),
      width: pixels("width", width),
      height: pixels("height", height),
      lines: all(`[data-block="${rows.dataset.rows}"] text`, glass).map(measureLine),
    })
  }

  // It tries even steps down the page, and the pixels around each end of a pin or an effect.
  const bottom = Number(glass.ariaValueMax)
  const steps = Array.from({ length: 41 }, (_, i) => Math.round((bottom * i) / 40))
  const ends = all(".bar, .bar-pin").flatMap(bar => numbers(bar.ariaLabel))
  const frames = []
  for (const scroll of new Set([...steps, ...ends.flatMap(end => [end - 1, end, end + 1])])) {
    if (scroll < 0 || scroll > bottom) continue
    await scrollTo(scroll)
    const looks = all("[data-block]", glass).map(block => {
      const [left, top, scale] = numbers(block.getAttribute("transform"))
      const cover = numbers(block.style.clipPath)[1] / 100
      return { left, top, scale, opacity: Number(block.getAttribute("opacity")), cover }
    })

    frames.push({ scroll, looks })
  }

  return { device, width, height, bottom, boxes, frames }
}
