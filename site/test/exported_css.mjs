#!/usr/bin/env node
// Exports each story's CSS from the built editor, and plays it on a page of plain boxes at each
// screen's size. At every position tried, each box has to look as the editor's preview drew it.
import assert from "node:assert/strict"
import { stackBoxes } from "./boxes.mjs"
import { withChromium } from "./chromium.mjs"
import { download, openEditor, watchPreview } from "./editor.mjs"
import { reportFaults } from "./faults.mjs"
import { nextFrame, nextTask } from "./in_browser.mjs"
import { stories } from "./stories.mjs"

// The previews cut a move to a whole pixel, and the CSS gives its curves to three places.
const tolerances = { left: 1.5, top: 1.5, scale: 0.002, opacity: 0.002, cover: 0.002 }

await withChromium(async tab => {
  for (const [name, story] of Object.entries(stories)) {
    await openEditor(tab, story)
    const css = await tab.run(download, "CSS", "Download CSS")
    const previews = []
    for (const device of ["Phone", "Tablet", "Desktop"]) {
      previews.push(await tab.run(watchPreview, device))
    }

    for (const preview of previews) {
      if (story) assert.equal(preview.boxes.length, story.blocks.length, `${name} didn't open`)
      await tab.visit("about:blank")
      await tab.resize(preview.width, preview.height)
      await tab.run(stackBoxes, css, preview.boxes)
      const faults = differences(preview, await tab.run(play, preview))
      reportFaults(`${name}, ${preview.device}, ${preview.frames.length} positions`, faults)
    }
  }
})

function differences(preview, played) {
  const faults = []
  if (played.bottom !== preview.bottom) {
    faults.push(`it scrolls to ${played.bottom}, not ${preview.bottom}`)
  }

  for (const [i, { scroll, looks }] of preview.frames.entries()) {
    for (const [j, { id, left, top }] of preview.boxes.entries()) {
      if (played.frames[i][j].isCropped) faults.push(`at ${scroll}, block ${id}'s letters are cut`)

      // A browser turns scroll-driven animations off on a page that can't scroll.
      const look = preview.bottom > 0 ? looks[j] : { left, top, scale: 1, opacity: 1, cover: 0 }
      for (const [field, tolerance] of Object.entries(tolerances)) {
        const [wanted, found] = [look[field], played.frames[i][j][field]]
        if (Math.abs(wanted - found) <= tolerance) continue
        faults.push(`at ${scroll}, block ${id}'s ${field} is ${found}, not ${wanted}`)
      }
    }
  }

  return faults
}

// This runs in the browser.
async function play({ boxes, frames }) {
  // This stands for a heading's accents and tails, which stick out of its lines.
  for (const { id, height } of boxes) {
    const ink = `<div style="position: relative; top: -10px; height: ${height + 20}px"></div>`
    document.querySelector(`.block-${id}`).innerHTML = ink
  }

  const played = []
  let bottom = 0
  for (const { scroll } of frames) {
    scrollTo(0, scroll)
    await nextFrame()
    await nextTask()
    bottom = Math.max(bottom, document.documentElement.scrollHeight - innerHeight)
    played.push(boxes.map(({ id, width }) => {
      const block = document.querySelector(`.block-${id}`)
      const [rect, style] = [block.getBoundingClientRect(), getComputedStyle(block)]
      const opacities = Array.from(style.filter.matchAll(/opacity\((.*?)\)/g), it => Number(it[1]))
      const wiped = Number(style.clipPath.match(/^inset\(\S+ (\S+)% \S+ 0px\)$/)?.[1] ?? 0)
      const ink = block.firstChild.getBoundingClientRect()
      const [x, tips] = [ink.left + 2, [ink.top + 2, ink.bottom - 2]]
      const isOnScreen = y => 0 < x && x < innerWidth - 1 && 0 < y && y < innerHeight - 1
      const isDrawn = y => document.elementsFromPoint(x, y).includes(block.firstChild)
      return {
        isCropped: wiped < 90 && !tips.filter(isOnScreen).every(isDrawn),
        left: rect.left,
        top: rect.top,
        scale: rect.width / width,
        opacity: opacities.reduce((product, each) => product * each, 1),
        cover: Math.min(wiped / 100, 1),
      }
    }))
  }

  return { bottom, frames: played }
}
