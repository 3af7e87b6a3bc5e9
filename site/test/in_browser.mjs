// Helpers for the functions that `tab.run` sends to the browser. It sends these along, by name.
export const all = (selector, within = document) => Array.from(within.querySelectorAll(selector))

export const nextFrame = () => new Promise(requestAnimationFrame)

// Waits until the page has done what it had queued, such as drawing a change.
export const nextTask = () => new Promise(resolve => setTimeout(resolve))

// Waits until `find` gives something, and gives that.
export async function until(find) {
  let found
  while (!(found = find())) await nextFrame()
  return found
}

export const waitFor = selector => until(() => document.querySelector(selector))

// Clicks the button or tab that has this text, once there is one.
export async function press(text) {
  const control = await until(() => all("button, [role=tab]").find(it => it.textContent === text))
  control.click()
  await nextFrame()
}

export function middleOf(selector) {
  const box = document.querySelector(selector).getBoundingClientRect()
  return { x: box.x + box.width / 2, y: box.y + box.height / 2 }
}

// Turns the wheel over a preview, by as much as takes it to this position.
export function wheelTo(glass, scroll) {
  const deltaY = scroll - glass.ariaValueNow
  glass.dispatchEvent(new WheelEvent("wheel", { deltaY, bubbles: true, cancelable: true }))
}
