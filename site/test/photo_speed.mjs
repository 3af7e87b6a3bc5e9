#!/usr/bin/env node
// With photos, the editor has to answer about as fast as it does with its own drawings.
import assert from "node:assert/strict"
import { withChromium } from "./chromium.mjs"
import { openEditor } from "./editor.mjs"
import { all, middleOf, nextFrame, press, until, waitFor } from "./in_browser.mjs"
import { atTheTop, effect, picture, px, space, text } from "./parts.mjs"

const steps = 12
const frame = 17

// Each gesture begins with the previews at the top.
const gestures = {
  "the wheel": async tab => {
    const place = await tab.run(middleOf, ".glass-phone")
    return typicalTime(tab, () => tab.turnWheel(place, 100, false))
  },
  "a drag of a preview": tab => timeDrag(tab, ".glass-phone", 0, -8),
  "the ruler": tab => timeDrag(tab, ".ruler", 8, 0),
  "a drag of an effect": tab => timeDrag(tab, ".bar", -1, 0),
  Play: async tab => {
    await tab.run(() => document.querySelector(".play").click())
    const time = await typicalTime(tab, () => {})
    await tab.run(() => document.querySelector(".play").click())
    return time
  },
}

await withChromium(async tab => {
  await tab.command("Performance.enable")
  await openEditor(tab, { blocks: [space(1, px(0))] })
  for (const count of [20, 40]) {
    const withDrawings = await timeGestures(tab, count, false)
    const withPhotos = await timeGestures(tab, count, true)
    for (const name of Object.keys(gestures)) {
      const [drawings, photos] = [withDrawings[name], withPhotos[name]].map(Math.round)
      console.log(`${name}: ${drawings} ms with ${count} drawings, and ${photos} ms with photos`)
      if (photos > 2 * drawings) process.exitCode = 1
    }
  }
})

// A heading that fades away, and then some pictures.
function essay(count, hasPhotos) {
  const fade = effect(100, atTheTop, px(2000), { 0: {}, 100: { opacity: 0 } })
  const blocks = [{ ...text(1, "heading", "An essay"), effects: [fade] }]
  for (let id = 2; id < count + 2; id++) {
    blocks.push(hasPhotos ? picture(id, { source: { photo: `${id} of ${count}` } }) : picture(id))
  }

  return { blocks }
}

async function timeGestures(tab, count, hasPhotos) {
  await tab.run(openEssay, essay(count, hasPhotos), count, hasPhotos)
  const times = {}
  for (const [name, gesture] of Object.entries(gestures)) {
    await tab.turnWheel(await tab.run(middleOf, ".glass-phone"), -100_000, false)
    await tab.run(waitFor, ".glass-phone[aria-valuenow='0']")
    times[name] = await gesture(tab)
  }

  return times
}

async function timeDrag(tab, selector, across, down) {
  const { x, y } = await tab.run(middleOf, selector)
  const mouse = (type, i) =>
    tab.command("Input.dispatchMouseEvent", {
      type,
      x: x + i * across,
      y: y + i * down,
      button: "left",
      clickCount: 1,
    })

  // A drag only begins once the pointer has gone some way.
  const head = 8
  await mouse("mousePressed", 0)
  await mouse("mouseMoved", head)
  const time = await typicalTime(tab, i => mouse("mouseMoved", head + i))
  await mouse("mouseReleased", head + steps)
  return time
}

// The median time that the page is busy for a step, each of which has to change what's drawn. No
// step shows in less than a frame.
async function typicalTime(tab, step) {
  async function busyTime() {
    const { metrics } = await tab.command("Performance.getMetrics")
    return 1000 * metrics.find(metric => metric.name === "TaskDuration").value
  }

  const times = []
  let shown = await tab.run(nextLook)
  for (let i = 1; i <= steps; i++) {
    const start = await busyTime()
    await step(i)
    const before = shown
    for (let frames = 0; shown === before; frames++) {
      assert(frames < 60, "the step changed nothing")
      shown = await tab.run(nextLook)
    }

    times.push((await busyTime()) - start)
  }

  return Math.max(times.sort((a, b) => a - b)[steps / 2], frame)
}

// The rest of these run in the browser.

async function nextLook() {
  await nextFrame()
  return document.querySelector(".glass-phone [data-block]").outerHTML
}

// Opens a file with the story and its photos. Each photo is different, and is at least 270 KB.
async function openEssay(story, count, hasPhotos) {
  const canvas = Object.assign(document.createElement("canvas"), { width: 1400, height: 933 })
  const pen = canvas.getContext("2d")
  const photos = {}
  for (const { id, content } of story.blocks) {
    const key = content.picture?.source.photo
    if (!key) continue
    for (let i = 0; i < 6000; i++) {
      pen.fillStyle = `hsl(${i * 47 + id * 13} 50% ${30 + (i % 40)}%)`
      pen.fillRect((i * 383) % 1400, (i * 577) % 933, 16, 16)
    }

    photos[key] = canvas.toDataURL("image/jpeg", 0.85)
    if (photos[key].length < 270_000) throw new Error("The photo is too small.")
  }

  const files = new DataTransfer()
  files.items.add(new File([JSON.stringify({ story, photos })], "story.json"))
  await press("Story")
  const field = Object.assign(await waitFor("input[type=file]"), { files: files.files })
  field.dispatchEvent(new Event("change", { bubbles: true }))
  await press("Replace")
  const images = `.glass image[href^="${hasPhotos ? "data:" : "/scenes/"}"]`
  await until(() => all(images).length === 3 * count)
  document.querySelector("aside [role=tab]").click()
  await until(() => /problem/.test(document.querySelector(".other-sizes .count")?.textContent))
}
