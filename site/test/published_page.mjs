#!/usr/bin/env node
// Downloads each story's page from the built editor, and opens it from disk at each preview's size.
// Going down and coming up, it has to show what that preview drew. STORIES says how many random
// stories to try.
import assert from "node:assert/strict"
import { withChromium } from "./chromium.mjs"
import { openEditor, savePage, watchPreview } from "./editor.mjs"
import { reportFaults } from "./faults.mjs"
import { nextFrame } from "./in_browser.mjs"
import { text } from "./parts.mjs"
import { randomStory, words } from "./random_stories.mjs"
import { stories } from "./stories.mjs"

// A stray accent or skin tone could be taken to join the space before it.
const everyWord = `${words.join(" ")} \u0301a 🏽 ${"कि".repeat(12)}`

const all = {
  ...stories,
  "every kind of word": {
    blocks: [text(1, "heading", everyWord), text(2, "paragraph", everyWord)],
  },
  "the smallest and largest screens": {
    ...randomStory(3),
    screens: {
      phone: { width: 240, height: 240 },
      tablet: { width: 3840, height: 240 },
      desktop: { width: 240, height: 3840 },
    },
  },
}

const count = process.env.STORIES ?? 7
for (let seed = 1; seed <= count; seed++) all[`seed ${seed}`] = randomStory(seed)

await withChromium(async tab => {
  for (const [name, story] of Object.entries(all)) {
    await openEditor(tab, story)
    const address = await savePage(tab)
    const previews = []
    for (const device of ["Phone", "Tablet", "Desktop"]) {
      previews.push(await tab.run(watchPreview, device))
    }

    await tab.visit(address)
    for (const preview of previews) {
      if (story) assert.equal(preview.boxes.length, story.blocks.length, `${name} didn't open`)
      await tab.resize(preview.width, preview.height)
      const frames = [...preview.frames, ...preview.frames.toReversed()]
      const played = await tab.run(play, frames.map(frame => frame.scroll))
      const faults = frames.flatMap((frame, i) => differences(preview, frame, played[i]))
      reportFaults(`${name}, ${preview.width} × ${preview.height}`, faults)
    }
  }
})

function differences({ bottom, boxes }, { scroll, looks }, played) {
  const faults = []
  const check = (what, wanted, found, tolerance = 0) => {
    if (found === wanted || Math.abs(wanted - found) <= tolerance) return
    faults.push(`at ${scroll}, ${what} is ${found}, not ${wanted}`)
  }

  check("the bottom", bottom, played.bottom)
  check("the room to scroll sideways", 0, played.sideways)
  for (const [i, box] of boxes.entries()) {
    const look = bottom > 0 ? looks[i] : { ...box, scale: 1, opacity: 1, cover: 0 }
    const block = played.blocks[i]
    check(`block ${box.id}'s opacity`, look.opacity, block.opacity, 0.00001)
    check(`block ${box.id}'s wipe`, look.cover, block.cover, 0.00001)
    check(`block ${box.id}'s top`, look.top, block.top, 0.1)
    check(`block ${box.id}'s height`, box.height * look.scale, block.height, 0.1)
    check(`block ${box.id}'s count of lines`, box.lines.length, block.lines.length)
    check(`block ${box.id}'s count of split characters`, 0, block.splits)

    // Text's box is that of its letters, which is also what a wipe is a share of.
    const letters = box.lines.filter(line => line.text !== "")
    const spans = box.lines.length > 0 ? letters : [{ left: 0, width: box.width }]
    const across = x => look.left + x * look.scale
    if (spans.length > 0) {
      const [left, right] = [spans.map(it => it.left), spans.map(it => it.left + it.width)]
      check(`block ${box.id}'s left`, across(Math.min(...left)), block.left, 1)
      check(`block ${box.id}'s right`, across(Math.max(...right)), block.right, 1)
    }

    for (const [j, line] of box.lines.entries()) {
      const [name, found] = [`line ${j} of block ${box.id}`, block.lines[j]]
      check(name, line.text, found?.text)
      check(`the middle of ${name}`, look.top + line.middle * look.scale, found?.middle, look.scale)
      if (line.text !== "") check(`the left of ${name}`, across(line.left), found?.left, 1)
    }
  }

  return faults
}

// This runs in the browser. To save time, it doesn't wait for a frame to bring each scroll's event.
async function play(scrolls) {
  await nextFrame()
  const root = document.documentElement
  return scrolls.map(scroll => {
    scrollTo(0, scroll)
    dispatchEvent(new Event("scroll"))
    const blocks = Array.from(document.querySelectorAll(".slot > *"), block => {
      const { left, right, top, height } = block.getBoundingClientRect()
      const style = getComputedStyle(block)
      const lines = Array.from(block.querySelectorAll("span"), line => {
        const [box, letters] = [line.getBoundingClientRect(), new Range()]
        letters.selectNodeContents(line)
        const middle = box.top + box.height / 2
        return { text: line.textContent, left: letters.getBoundingClientRect().left, middle }
      })

      // A line that has no space or line break before it goes on with a word.
      const characters = new Intl.Segmenter().segment(block.textContent)
      let [at, splits] = [0, 0]
      for (const { nodeName, textContent, previousSibling } of block.childNodes) {
        const goesOn = nodeName === "SPAN" && textContent !== "" && !previousSibling?.textContent
        if (goesOn && characters.containing(at).index !== at) splits++
        at += textContent.length
      }

      const cover = Number(style.clipPath.match(/([\d.]+)%/)?.[1] ?? 0) / 100
      return { left, right, top, height, lines, splits, cover, opacity: Number(style.opacity) }
    })

    const bottom = root.scrollHeight - root.clientHeight
    return { blocks, bottom, sideways: root.scrollWidth - root.clientWidth }
  })
}
