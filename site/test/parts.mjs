// The parts of a story, as the editor saves them. Whatever is left out gets the editor's default.
export const px = amount => ({ amount, unit: "px" })
export const vh = amount => ({ amount, unit: "vh" })

export const space = (id, height) => ({ id, content: { space: height } })
export const text = (id, style, words) => ({ id, content: { words: { text: words, style } } })
export const picture = (id, { name = "", source = { scene: "dawn" }, shape } = {}) => ({
  id,
  content: { picture: { name, source, shape } },
})

// Two anchors: the page is at its top, and the effect's block comes onto the screen.
export const atTheTop = { event: "page_top" }
export const entering = { event: "top_reaches", line: 100 }

// `poses` has each keyframe's pose under its percent, as `fadeIn` does.
export function effect(id, start, length, poses, easing) {
  const keyframes = Object.entries(poses).map(([at, pose]) => ({ at: Number(at), pose }))
  return { id, name: "Effect", easing, start, end: { after: length }, track: { keyframes } }
}

export const fadeIn = { 0: { opacity: 0 }, 100: {} }
