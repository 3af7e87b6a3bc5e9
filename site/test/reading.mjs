#!/usr/bin/env node
// What a reader gets from a downloaded page, in a browser that has never opened the editor.
import assert from "node:assert/strict"
import { withChromium } from "./chromium.mjs"
import { openEditor, savePage } from "./editor.mjs"
import { nextFrame, until, waitFor } from "./in_browser.mjs"
import { atTheTop, effect, fadeIn, picture, px, text } from "./parts.mjs"

const markup = "</script><b>A & B"
const passage = `Two lines\n\nand a ${"very".repeat(20)} long word, <!-- <script>`
const stories = {
  sample: null,
  short: {
    blocks: [{ ...text(1, "heading", markup), effects: [effect(9, atTheTop, px(100), fadeIn)] }],
  },
  harbor: { blocks: [picture(1, { name: "Harbor" }), text(2, "paragraph", passage)] },
}

const pages = {}
await withChromium(async tab => {
  for (const [name, story] of Object.entries(stories)) {
    await openEditor(tab, story)
    if (name === "harbor") await tab.run(dropPhoto)
    pages[name] = await savePage(tab)
  }
})

await withChromium(async tab => {
  await tab.command("Network.enable")
  const offline = { offline: true, latency: 0, downloadThroughput: -1, uploadThroughput: -1 }
  await tab.command("Network.emulateNetworkConditions", offline)
  for (const check of [resizing, withoutMotion, tooShort, ownPhoto, addressBar]) await check(tab)
})

// A scrollbar takes 15 pixels.
await withChromium(
  async tab => {
    await open(tab, pages.sample, 405, 844)
    await expectStorm(tab, [390, 844], 3335, 1102, 1608)
  },
  { hasScrollbars: true },
)

async function open(tab, address, width, height) {
  await tab.resize(width, height)
  await tab.visit(address)
}

// "The great storm" fills the screen from `start` to `end` and nowhere else, going down or up.
async function expectStorm(tab, [width, height], bottom, start, end) {
  const tops = [[start - 102, 102], [start - 1, 1], [start, 0], [end, 0], [end + 1, -1]]
  for (const [scroll, top] of [...tops, ...tops.toReversed()]) {
    await tab.run(scrollAndWait, scroll)
    const seen = await tab.run(look)
    assert.deepEqual([seen.bottom, seen.sideways], [bottom, 0])
    assert.deepEqual(seen.blocks[3].box, { left: 0, top, width, height })
    assert.equal(seen.blocks[3].isWiped, scroll < start)
  }
}

async function resizing(tab) {
  await open(tab, pages.sample, 390, 844)
  await expectStorm(tab, [390, 844], 3335, 1102, 1608)
  await tab.resize(844, 390)
  await expectStorm(tab, [844, 390], 3188, 1254, 1488)
  await tab.resize(500, 700)
  await expectStorm(tab, [500, 700], 3235, 1186, 1606)
  await tab.resize(500, 650)
  await tab.run(scrollAndWait, 1200)
  assert.equal((await tab.run(look)).blocks[3].box.height, 650)

  await tab.run(scrollAndWait, 0)
  await tab.turnWheel({ x: 200, y: 200 }, 120, false)
  await tab.run(() => until(() => scrollY === 120))

  assert.equal(await tab.run(() => document.title), "The Last Lighthouse")
  assert.deepEqual(await namesOf(tab, "heading"), ["The Last Lighthouse", "Then, morning"])
  const pictures = ["Skerry Point", "The great storm", "The boats at dawn"]
  assert.deepEqual(await namesOf(tab, "image"), pictures)
  assert.deepEqual(await tab.run(() => performance.getEntriesByType("resource")), [])
}

// What a screen reader is told.
async function namesOf(tab, role) {
  const { root } = await tab.command("DOM.getDocument")
  const { nodes } = await tab.command("Accessibility.queryAXTree", { nodeId: root.nodeId, role })
  return nodes.filter(node => !node.ignored).map(node => node.name.value)
}

async function withoutMotion(tab) {
  const setMotion = value =>
    tab.command("Emulation.setEmulatedMedia", {
      features: [{ name: "prefers-reduced-motion", value }],
    })

  // The preference can change while the page is open.
  await open(tab, pages.sample, 320, 568)
  await setMotion("reduce")
  await tab.run(scrollAndWait, 0)
  await expectPlain(tab)
  await open(tab, pages.sample, 320, 568)
  await expectPlain(tab)
  await setMotion("no-preference")

  await tab.command("Emulation.setScriptExecutionDisabled", { value: true })
  await open(tab, pages.sample, 320, 568)
  assert.equal(await tab.run(() => document.querySelector(".playing")), null)
  await expectPlain(tab)
  await tab.command("Emulation.setScriptExecutionDisabled", { value: false })
}

async function expectPlain(tab) {
  await tab.run(() => scrollTo(0, 0))
  const first = await tab.run(look)
  const kinds = "heading square paragraph full quote heading square quote"
  assert.equal(first.blocks.map(block => block.kind).join(" "), kinds)
  for (const [i, { box }] of first.blocks.entries()) {
    assert(box.height > 0 && box.left >= 0 && box.left + box.width <= 320)
    assert(box.top + box.height <= (first.blocks[i + 1]?.box.top ?? first.bottom + 568))
  }

  for (let scroll = 0; scroll <= first.bottom; scroll += 100) {
    await tab.run(to => (scrollTo(0, to), dispatchEvent(new Event("scroll"))), scroll)
    const { blocks, sideways } = await tab.run(look)
    assert.equal(sideways, 0)
    for (const [i, block] of blocks.entries()) {
      const box = { ...first.blocks[i].box, top: first.blocks[i].box.top - scroll }
      assert.deepEqual(block, { ...first.blocks[i], box, opacity: 1, isWiped: false })
    }
  }
}

async function tooShort(tab) {
  await open(tab, pages.short, 390, 844)
  const { bottom, blocks } = await tab.run(look)
  assert.deepEqual([bottom, blocks.length, blocks[0].opacity], [0, 1, 1])
  assert.equal(await tab.run(selectAll), markup)
  assert.equal(await tab.run(() => document.title), markup)
}

async function ownPhoto(tab) {
  await open(tab, pages.harbor, 390, 844)
  assert.deepEqual(await namesOf(tab, "image"), ["Harbor"])
  assert.equal(await tab.run(() => document.querySelector("img").naturalWidth), 30)
  assert.equal(await tab.run(() => document.title), "Story")

  // The long word is broken over several lines, and is still copied as one.
  assert((await tab.run(() => document.querySelectorAll("p span").length)) > 4)
  assert.equal(await tab.run(selectAll), passage)
}

async function addressBar(tab) {
  await tab.command("Emulation.setTouchEmulationEnabled", { enabled: true })
  await open(tab, pages.sample, 390, 844)

  // Inside an app, the bar resizes the page. Turning the phone still counts.
  await tab.resize(390, 900)
  await expectStorm(tab, [390, 844], 3335, 1102, 1608)
  await tab.resize(844, 390)
  await expectStorm(tab, [844, 390], 3188, 1254, 1488)

  // Elsewhere, the page is laid out for the window as it will be once the bar has gone. Any change
  // to that is a real one.
  await tab.command("Emulation.setSmallViewportHeightDifferenceOverride", { difference: 56 })
  await tab.resize(390, 800 - 56)
  await tab.run(scrollAndWait, 0)
  await tab.resize(390, 844 - 56)
  await expectStorm(tab, [390, 844], 3335 + 56, 1102, 1608)
}

// The rest of these run in the browser.

async function dropPhoto() {
  const canvas = new OffscreenCanvas(30, 20)
  canvas.getContext("2d").fillRect(0, 0, 30, 20)
  const dataTransfer = new DataTransfer()
  dataTransfer.items.add(new File([await canvas.convertToBlob()], "a.png", { type: "image/png" }))
  document.querySelector("#row-1 .name").click()
  const drop = new DragEvent("drop", { dataTransfer, bubbles: true, cancelable: true })
  ;(await waitFor(".drop")).dispatchEvent(drop)
  await waitFor("image[href^='data:']")
}

async function scrollAndWait(scroll) {
  await nextFrame()
  scrollTo(0, scroll)
  await nextFrame()
}

function look() {
  const root = document.documentElement
  const blocks = Array.from(document.querySelectorAll(".slot > *"), block => {
    const { left, top, width, height } = block.getBoundingClientRect()
    const { opacity, clipPath } = getComputedStyle(block)
    const box = { left, top, width, height }
    return { kind: block.className, box, opacity: Number(opacity), isWiped: clipPath !== "none" }
  })

  const [bottom, sideways] = [root.scrollHeight - innerHeight, root.scrollWidth - root.clientWidth]
  return { blocks, bottom, sideways }
}

function selectAll() {
  getSelection().selectAllChildren(document.body)
  return getSelection().toString().trim()
}
