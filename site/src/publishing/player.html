<script>
// Lays the story out for this window, and plays its effects. The browser does the scrolling, and
// holds the pins, so that they don't trail behind it.
"use strict"

const blocks = JSON.parse(document.getElementById("blocks").textContent)
const main = document.querySelector("main")
const elements = Array.from(main.children, slot => slot.firstElementChild)
const wantsLessMotion = matchMedia("(prefers-reduced-motion: reduce)")
let page

function setStyles(element, values) {
  for (const [name, value] of Object.entries(values)) {
    element.style.setProperty(`--${name}`, typeof value === "number" ? `${value}px` : value)
  }
}

function heightOf(length) {
  const ruler = document.querySelector(".ruler")
  ruler.style.height = length
  return ruler.offsetHeight
}

// Unlike innerHeight, 100vh stays the same as a phone's address bar slides away.
const windowSize = () => ({ width: document.documentElement.clientWidth, height: heightOf("100vh") })

// Some phones' browsers, such as those inside apps, really resize the page as their bars slide.
// There 100svh is the same as 100vh, and all that gives the bars away is how little they take.
const tallestBars = 120

function isStillLaidOutFor({ width, height }) {
  const mayHaveSlid = matchMedia("(pointer: coarse)").matches && heightOf("100svh") === height
  const leeway = mayHaveSlid ? tallestBars : 0
  return width === page.screen.width && Math.abs(height - page.screen.height) <= leeway
}

function arrange() {
  const still = blocks.map(block => ({ ...block, pin: null, effects: [] }))
  page = layOut(wantsLessMotion.matches ? still : blocks, windowSize())

  // However the bars stand, the reader can scroll as far as the effects need.
  const least = page.maxScroll > 0 ? `calc(${page.maxScroll}px + 100vh)` : 0
  setStyles(main, { gap: page.gap, least })
  for (const [i, { extent, top, pinStart, pinDistance }] of page.blocks.entries()) {
    const { width, height, lines, fontSize, lineHeight } = extent
    setStyles(main.children[i], { room: height + pinDistance, top: top - pinStart, width, height })
    if (lines) {
      setStyles(main.children[i], { "font-size": fontSize, "line-height": lineHeight })
      showLines(elements[i], lines)
    }
  }

  main.className = "playing"
  play()
}

// The spaces stay between the lines, so that the text is copied and read out as it was written.
function showLines(element, lines) {
  element.textContent = ""
  for (const { before, text } of lines) {
    element.append(before, Object.assign(document.createElement("span"), { textContent: text }))
  }
}

function play() {
  const scroll = clamp(Math.round(scrollY), 0, page.maxScroll)
  for (const [i, placed] of page.blocks.entries()) {
    // Where nothing can scroll, an effect might hide its block for good.
    const effects = page.maxScroll > 0 ? placed.effects : []
    draw(elements[i], placed, effects.map(timed => lookAt(timed, scroll)).reduce(combined, atRest))
  }
}

// This follows views/viewport.stet. Text's box is as wide as its letters turn out to be.
function draw(element, { content, extent }, look) {
  const scale = look.scale / whole
  const left = extent.left + divide(look.x * page.screen.width, whole)
  const down = divide(look.y * page.screen.height, whole)
  const [x, y] = [left + (extent.width * (1 - scale)) / 2, down + (extent.height * (1 - scale)) / 2]
  const indent = content.words?.is_centered ? `calc(${divide(extent.width, 2)}px - 50%)` : 0
  setStyles(element, {
    transform: `translate(${x}px, ${y}px) scale(${scale}) translateX(${indent})`,
    opacity: `${look.opacity / whole}`,
    // Accents and tails stick out of their lines.
    clip: look.cover > 0 ? `inset(-1em ${look.cover / 100}% -1em 0)` : "none",
    // What can't be seen mustn't keep the text beneath it from being selected.
    pointer: look.opacity > 0 && !content.space ? "auto" : "none",
  })
}

arrange()
addEventListener("scroll", play)
addEventListener("resize", () => isStillLaidOutFor(windowSize()) || arrange())
wantsLessMotion.addEventListener("change", arrange)
</script>
