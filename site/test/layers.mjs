#!/usr/bin/env node
// Wherever two blocks overlap, the later one is on top: in the previews, in the downloaded page and
// with the exported CSS.
import assert from "node:assert/strict"
import { stackBoxes } from "./boxes.mjs"
import { withChromium } from "./chromium.mjs"
import { download, openEditor, savePage, watchPreview } from "./editor.mjs"
import { reportFaults } from "./faults.mjs"
import { nextFrame, nextTask, wheelTo } from "./in_browser.mjs"
import { effect, entering, picture, space, text, vh } from "./parts.mjs"

const heading = id => text(id, "heading", "Hello")
const moving = (id, y) => effect(id, entering, vh(50), { 0: {}, 100: { y } })
const betweenSpaces = (upper, lower) => [space(1, vh(100)), upper, lower, space(4, vh(100))]

const stories = {
  "a picture that moves behind a heading": betweenSpaces(
    { ...picture(2), effects: [moving(12, 25)] },
    heading(3),
  ),
}

// Blocks only overlap if an effect moves one of them. These try every such pair, with a picture
// on text and text on a picture by turns.
const ways = ["plain", "pinned", "moving", "pinned and moving"]
const made = (way, block, y) => ({
  ...block,
  pin: way.includes("pinned") ? { edge: "middle", distance: vh(20) } : null,
  effects: way.includes("moving") ? [moving(block.id + 10, y)] : [],
})

const pairs = ways.flatMap(upper => ways.map(lower => [upper, lower]))
for (const [i, [upper, lower]] of pairs.filter(pair => pair.join().includes("moving")).entries()) {
  const [first, second] = i % 2 === 0 ? [heading, picture] : [picture, heading]
  const name = `a ${upper} ${first.name}, then a ${lower} ${second.name}`
  stories[name] = betweenSpaces(made(upper, first(2), 15), made(lower, second(3), -15))
}

await withChromium(async tab => {
  for (const [name, blocks] of Object.entries(stories)) {
    await openEditor(tab, { blocks, sizes: [] })
    const [css, address] = [await tab.run(download, "CSS", "Download CSS"), await savePage(tab)]
    const { width, height, bottom, boxes } = await tab.run(watchPreview, "Phone")
    const drawn = blocks.flatMap((block, i) => (block.content.space ? [] : [i]))

    async function expectOrder(where, selector) {
      const { overlaps, faults } = await tab.run(checkOrder, selector, drawn, bottom)
      reportFaults(`${name}, ${where}, ${overlaps} overlaps`, faults)
      assert(overlaps > 0, "nothing overlapped")
    }

    await expectOrder("the preview", ".glass-phone [data-block]")
    await tab.resize(width, height)
    await tab.visit(address)
    await expectOrder("the page", ".slot > *")
    await tab.visit("about:blank")
    await tab.run(stackBoxes, css, boxes)
    await expectOrder("the CSS", ".story [style]")
  }
})

// This runs in the browser. Going down the page, it asks which block is on top in the middle of
// each overlap.
async function checkOrder(selector, drawn, bottom) {
  const blocks = document.querySelectorAll(selector)
  const glass = document.querySelector(".glass-phone")
  if (glass) glass.querySelector("svg").style.pointerEvents = "auto"

  let overlaps = 0
  const faults = []
  for (let scroll = 0; scroll <= bottom; scroll += 100) {
    if (glass) wheelTo(glass, scroll)
    else scrollTo(0, scroll)
    await nextFrame()
    await nextTask()

    for (const [upper, lower] of drawn.flatMap(i => drawn.filter(j => j > i).map(j => [i, j]))) {
      const [one, other] = [upper, lower].map(i => blocks[i].getBoundingClientRect())
      const x = (Math.max(one.left, other.left) + Math.min(one.right, other.right)) / 2
      const y = (Math.max(one.top, other.top) + Math.min(one.bottom, other.bottom)) / 2
      const found = document.elementsFromPoint(x, y)
      const depths = [upper, lower].map(i => found.findIndex(it => blocks[i].contains(it)))
      if (depths.includes(-1)) continue
      overlaps++
      if (depths[0] < depths[1]) faults.push(`at ${scroll}, ${upper + 1} is over ${lower + 1}`)
    }
  }

  return { overlaps, faults }
}
