<script>
// The editor's rules for laying out and playing a story, for a page that has no editor. Each
// function follows the one of the same name in rules/, down to how it rounds, and
// test/published_page.mjs compares the two.
"use strict"

const whole = 10000
const divide = (number, by) => Math.trunc(number / by)
const clamp = (number, low, high) => Math.min(Math.max(number, low), high)
const percentOf = (total, percent) => Math.floor((total * percent + 50) / 100)
const pixels = ({ amount, unit }, screen) =>
  unit === "vh" ? percentOf(screen.height, amount) : amount

const fluid = (small, large, screen) =>
  small + divide((large - small) * (clamp(screen.width, 375, 1440) - 375), 1440 - 375)
const contentWidth = screen => screen.width - 2 * fluid(24, 96, screen)

// Each line has what comes `before` it in the text: a line break, a space, or nothing.
function wrap(passages, widths, room) {
  const lines = []
  for (const words of passages) {
    let line = { before: lines.length > 0 ? "\n" : "", text: "", width: 0 }
    lines.push(line)
    for (const word of words) {
      for (const [i, part] of breakWord(word, widths, room).entries()) {
        const width = line.width + widths[" "] + part.width
        if (line.text === "") Object.assign(line, part)
        else if (width <= room) Object.assign(line, { text: `${line.text} ${part.text}`, width })
        else lines.push((line = { before: i === 0 ? " " : "", ...part }))
      }
    }
  }

  return lines
}

// The editor has split the word into its characters, so that every browser agrees on those.
function breakWord(word, widths, room) {
  const parts = []
  let part
  for (const character of word) {
    if (!part || part.width + widths[character] > room) parts.push((part = { text: "", width: 0 }))
    part.text += character
    part.width += widths[character]
  }

  return parts
}

function set(words, screen) {
  const fontSize = fluid(words.small, words.large, screen)
  const column = Math.min(contentWidth(screen), fontSize * words.measure)
  const lines = wrap(words.passages, words.widths, divide(column * 1000, fontSize))
  const longest = lines.reduce((most, line) => Math.max(most, line.width), 0)
  const width = Math.ceil((longest * fontSize) / 1000)
  const left = divide(screen.width - (words.is_centered ? width : column), 2)
  const lineHeight = percentOf(fontSize, words.leading)
  return { left, width, height: lines.length * lineHeight, lines, fontSize, lineHeight }
}

const shapes = { wide: [1040, 16, 9], square: [620, 1, 1], tall: [520, 3, 4] }

function measure({ words, picture, space }, screen) {
  if (words) return set(words, screen)
  if (space) return { left: 0, width: screen.width, height: pixels(space, screen) }
  if (picture === "full") return { left: 0, ...screen }

  const [widest, across, down] = shapes[picture]
  const width = Math.min(contentWidth(screen), widest)
  return { left: divide(screen.width - width, 2), width, height: divide(width * down, across) }
}

const depth = (edge, height) => ({ top: 0, middle: divide(height + 1, 2), bottom: height })[edge]

function reaches(placed, edge, line) {
  const unpinned = placed.top + depth(edge, placed.extent.height) - line
  return unpinned <= placed.pinStart ? unpinned : unpinned + placed.pinDistance
}

function scrollAt(anchor, own, page) {
  const placed = page.blocks.find(it => it.id === anchor.block) ?? own
  const line = percentOf(page.screen.height, anchor.line)
  const moments = {
    top_reaches: reaches(placed, "top", line),
    middle_reaches: reaches(placed, "middle", line),
    bottom_reaches: reaches(placed, "bottom", line),
    pin_starts: placed.pinStart,
    pin_ends: placed.pinStart + placed.pinDistance,
    page_top: 0,
    page_bottom: page.maxScroll,
  }

  return moments[anchor.event] + pixels(anchor.offset, page.screen)
}

function rangeOf(effect, own, page) {
  const start = scrollAt(effect.start, own, page)
  const { at, after } = effect.end
  const end = at ? scrollAt(at, own, page) : start + pixels(after, page.screen)
  return { start, end: Math.max(start, end) }
}

function layOut(blocks, screen) {
  const gap = fluid(56, 112, screen)
  const page = { screen, gap, blocks: [] }
  let top = gap
  for (const { id, content, pin } of blocks) {
    const extent = measure(content, screen)
    const edge = pin?.edge ?? "middle"
    const pinStart = Math.max(top + depth(edge, extent.height) - depth(edge, screen.height), 0)
    const pinDistance = pin ? pixels(pin.distance, screen) : 0
    page.blocks.push({ id, content, extent, top, pinStart, pinDistance })
    top += extent.height + pinDistance + gap
  }

  page.maxScroll = Math.max(top - screen.height, 0)
  for (const [i, placed] of page.blocks.entries()) {
    placed.effects = blocks[i].effects.map(effect => ({ effect, ...rangeOf(effect, placed, page) }))
  }

  return page
}

const easings = {
  linear: share => share,
  ease_in: share => divide(share * share, whole),
  ease_out: share => divide(share * (2 * whole - share), whole),
  ease_in_out: share => divide(share * share * (3 * whole - 2 * share), whole * whole),
}

function progress({ start, end }, scroll) {
  if (scroll >= end) return whole
  return scroll <= start ? 0 : divide((scroll - start) * whole, end - start)
}

function lookAt(timed, scroll) {
  const { track: { keyframes }, easing } = timed.effect
  const reached = progress(timed, scroll)
  const next = Math.max(keyframes.findIndex(keyframe => keyframe.at * 100 >= reached), 1)
  const [from, to] = [keyframes[next - 1], keyframes[next]]
  const share = easings[easing](divide((reached - from.at * 100) * whole, (to.at - from.at) * 100))
  const look = {}
  for (const [field, percent] of Object.entries(from.pose)) {
    look[field] = percent * 100 + divide((to.pose[field] - percent) * 100 * share, whole)
  }

  return look
}

const atRest = { opacity: whole, x: 0, y: 0, scale: whole, cover: 0 }

const combined = (one, other) => ({
  opacity: divide(one.opacity * other.opacity, whole),
  x: one.x + other.x,
  y: one.y + other.y,
  scale: Math.min(divide(one.scale * other.scale, whole), 100 * whole),
  cover: Math.min(one.cover + other.cover, whole),
})
</script>
