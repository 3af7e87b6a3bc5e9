#!/usr/bin/env node
// With photos, the editor has to answer about as fast as it does with its own drawings.
import assert from "node:assert/strict"
import { withChromium } from "./chromium.mjs"
import { openEditor } from "./editor.mjs"

const steps = 20
const frame = 17
const wheel = (tab, { x, y }) => () => tab.turnWheel({ x, y }, 100, false)

await withChromium(async tab => {
  await tab.command("Performance.enable")
  await openEditor(tab, { blocks: [{ id: 1, content: { space: {} } }] })
  for (const count of [20]) {
    const times = []
    for (const hasPhotos of [false, true]) {
      await tab.run(openEssay, count, hasPhotos)
      times.push(await typicalTime(tab, wheel(tab, await tab.run(middleOf, ".glass-phone"))))
    }

    const [drawings, photos] = times.map(Math.round)
    console.log(`the wheel takes ${drawings} ms with ${count} drawings, and ${photos} ms with photos`)
    if (photos > 2 * drawings) process.exitCode = 1
  }
})

// The median time that the page is busy for a step, each of which has to change what's drawn. No
// step shows in less than a frame.
async function typicalTime(tab, step) {
  async function busyTime() {
    const { metrics } = await tab.command("Performance.getMetrics")
    return 1000 * metrics.find(metric => metric.name === "TaskDuration").value
  }

  const times = []
  let shown = await tab.run(nextFrame)
  for (let i = 1; i <= steps; i++) {
    const start = await busyTime()
    await step(i)
    const before = shown
    for (let frames = 0; shown === before; frames++) {
      assert(frames < 60, "the step changed nothing")
      shown = await tab.run(nextFrame)
    }

    times.push((await busyTime()) - start)
  }

  return Math.max(times.sort((a, b) => a - b)[steps / 2], frame)
}

// The rest of these run in the browser.

async function nextFrame() {
  await new Promise(requestAnimationFrame)
  return document.querySelector(".glass-phone [data-block]").outerHTML
}

function middleOf(selector) {
  const box = document.querySelector(selector).getBoundingClientRect()
  return { x: box.x + box.width / 2, y: box.y + box.height / 2 }
}

// Opens a file with a heading and some pictures. Each photo is different, and is at least 270 KB.
async function openEssay(count, hasPhotos) {
  const until = async isDone => {
    while (!isDone()) await new Promise(requestAnimationFrame)
  }

  const button = text =>
    Array.from(document.querySelectorAll("button")).find(it => it.textContent === text)

  const canvas = Object.assign(document.createElement("canvas"), { width: 1400, height: 933 })
  const pen = canvas.getContext("2d")
  const blocks = [{ id: 1, content: { words: { text: "An essay", style: "heading" } } }]
  const photos = {}
  for (let id = 2; id < count + 2; id++) {
    const source = hasPhotos ? { photo: `${id} of ${count}` } : { scene: "dawn" }
    blocks.push({ id, content: { picture: { name: "", source } } })
    if (!hasPhotos) continue
    for (let i = 0; i < 6000; i++) {
      pen.fillStyle = `hsl(${i * 47 + id * 13} 50% ${30 + (i % 40)}%)`
      pen.fillRect((i * 383) % 1400, (i * 577) % 933, 16, 16)
    }

    photos[source.photo] = canvas.toDataURL("image/jpeg", 0.85)
    if (photos[source.photo].length < 270_000) throw new Error("The photo is too small.")
  }

  const files = new DataTransfer()
  files.items.add(new File([JSON.stringify({ story: { blocks }, photos })], "story.json"))
  button("Story").click()
  await until(() => document.querySelector("input[type=file]"))
  const field = Object.assign(document.querySelector("input[type=file]"), { files: files.files })
  field.dispatchEvent(new Event("change", { bubbles: true }))
  await until(() => button("Replace"))
  button("Replace").click()
  const images = `.glass image[href^="${hasPhotos ? "data:" : "/scenes/"}"]`
  await until(() => document.querySelectorAll(images).length === 3 * count)
  await until(() => document.querySelector(".other-sizes .count").textContent !== "Checking…")
}
