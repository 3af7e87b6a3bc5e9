#!/usr/bin/env node
// With Ctrl, the wheel is the browser's zoom, so it moves no preview and isn't prevented. This is a
// script because a page test's wheel can't hold a key.
import assert from "node:assert/strict"
import { withChromium } from "./chromium.mjs"
import { openEditor } from "./editor.mjs"
import { all, middleOf, nextFrame } from "./in_browser.mjs"

await withChromium(async tab => {
  for (const device of ["Phone", "Tablet", "Desktop"]) {
    for (const withCtrl of [false, true]) {
      await openEditor(tab)
      await tab.turnWheel(await tab.run(listenOver, device), 120, withCtrl)
      assert.deepEqual(await tab.run(() => window.wheelOutcome), {
        hasCtrl: withCtrl,
        isPrevented: !withCtrl,
        hasMoved: [!withCtrl, !withCtrl, !withCtrl],
      })
    }
  }
})

// This runs in the browser, and gives the middle of a preview once that has been drawn.
async function listenOver(device) {
  const heard = new Promise(resolve => addEventListener("wheel", resolve))
  window.wheelOutcome = heard.then(async event => {
    await nextFrame()
    return {
      hasCtrl: event.ctrlKey,
      isPrevented: event.defaultPrevented,
      hasMoved: all(".glass").map(preview => preview.ariaValueNow !== "0"),
    }
  })

  await nextFrame()
  await nextFrame()
  return middleOf(`[aria-label="${device} preview"]`)
}
