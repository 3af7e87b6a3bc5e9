// Stories that use every kind of block, pin, anchor and easing, on screens of any size. A seed
// always gives the same story.
export const words = [
  ..."a I of the sea lamp storm keeper WWWW lighthouse extraordinary “Well—” it's <b> &amp;".split(" "),
  ..."Ångström Łódź φάρος маяк 灯台守の物語 🌊 מגדלור no\u00a0break".split(" "),
  ..."€125,000,000 Félicitations\u202f!".split(" "),
  ..."Ver\u00adbin\u00addun\u00adgen E\u0301ve\u0301nements".split(" "),
  "🇫🇷🇩🇪🇮🇹".repeat(4),
  "👏🏽👨\u200d👩\u200d👧\u200d👦1\ufe0f\u20e3".repeat(4),
  "Llanfairpwllgwyngyllgogerychwyrndrobwllllantysiliogogogoch",
]

const events = [
  ...["top_reaches", "middle_reaches", "bottom_reaches"],
  ...["pin_starts", "pin_ends", "page_top", "page_bottom"],
]

export function randomStory(seed) {
  let state = seed * 7919
  const between = (low, high) => low + ((state = (state * 48271) % 2147483647) % (high - low + 1))
  const oneOf = (...choices) => choices[between(0, choices.length - 1)]
  const several = (low, high, make) => Array.from({ length: between(low, high) }, (_, i) => make(i))
  const length = low =>
    oneOf({ amount: between(low * 6, 600), unit: "px" }, { amount: between(low, 100), unit: "vh" })

  const text = () => several(0, 24, () => oneOf(...words) + oneOf(..."      \t\r\n", "\n\n")).join("")
  const content = () =>
    oneOf(
      { words: { text: text(), style: oneOf("heading", "quote") } },
      { words: { text: text(), style: "paragraph" } },
      { picture: { name: "", source: { scene: "dawn" }, shape: oneOf(...shapes) } },
      { space: length(0) },
    )

  const shapes = ["wide", "square", "tall", "full"]
  const count = between(1, 6)
  const anchor = () => ({
    event: oneOf(...events),
    block: oneOf(null, between(1, count)),
    line: between(0, 100),
    offset: oneOf({}, length(-100)),
  })

  const pose = () => ({
    opacity: oneOf(100, between(0, 100)),
    x: oneOf(0, between(-100, 100)),
    y: oneOf(0, between(-100, 100)),
    scale: oneOf(100, between(10, 300)),
    cover: oneOf(0, between(0, 100)),
  })

  const places = () => [0, ...several(0, 2, i => 45 * i + between(1, 45)), 100]
  const effect = id => ({
    id,
    name: "Effect",
    easing: oneOf("linear", "ease_in", "ease_out", "ease_in_out"),
    start: anchor(),
    end: oneOf({ at: anchor() }, { after: length(0) }),
    track: { keyframes: places().map(at => ({ at, pose: pose() })) },
  })

  const blocks = several(count, count, i => ({
    id: i + 1,
    content: content(),
    pin: oneOf(null, { edge: oneOf("top", "middle", "bottom"), distance: length(0) }),
    effects: several(0, 3, j => effect(10 * (i + 1) + j)),
  }))

  const screen = (low, high) => ({ width: between(low, high), height: between(240, high) })
  const screens = { phone: screen(240, 500), tablet: screen(375, 1440), desktop: screen(1200, 3840) }
  return { blocks, screens, sizes: [] }
}
