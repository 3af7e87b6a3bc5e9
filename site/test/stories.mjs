// The stories whose CSS is played, as the editor saves them.
import { atTheTop, effect, entering, fadeIn, picture, px, space, vh } from "./parts.mjs"

const early = { ...atTheTop, offset: px(-100) }

// This would end a comment and a rule, if the CSS had it as it is.
const name = "*/ }"

const swelling = {
  0: { opacity: 20, x: -30, y: 10, scale: 50, cover: 30 },
  40: { opacity: 90, x: 10, scale: 150 },
  100: { y: -5, cover: 10 },
}

const shrinking = {
  0: { opacity: 50, x: 20, y: -20, scale: 120, cover: 80 },
  100: { opacity: 80, scale: 90 },
}

const awkward = [
  {
    // This opens already pinned, and partway through its effect.
    ...space(1, px(100)),
    pin: { edge: "bottom", distance: px(150) },
    effects: [effect(11, early, px(300), fadeIn, "linear")],
  },
  space(2, px(900)),
  {
    // These effects overlap, and both change everything.
    ...picture(3, { name, shape: "tall" }),
    pin: { edge: "top", distance: vh(40) },
    effects: [
      effect(31, entering, vh(120), swelling, "ease_in"),
      effect(32, { event: "middle_reaches", line: 80 }, px(500), shrinking, "ease_in_out"),
    ],
  },
  // One effect jumps, and the other ends past the bottom, as its block's pin does.
  { ...picture(4, { name }), effects: [effect(41, entering, px(0), fadeIn, "linear")] },
  {
    ...space(5, px(100)),
    pin: { edge: "middle", distance: px(600) },
    effects: [effect(51, entering, px(2000), fadeIn, "ease_out")],
  },
]

export const stories = {
  "the sample": null,
  "awkward effects": { blocks: awkward },
  "screens of one width": {
    blocks: awkward.slice(0, 3),
    screens: {
      phone: { width: 1024, height: 1366 },
      tablet: { width: 1024, height: 600 },
      desktop: { width: 1024, height: 768 },
    },
  },
  "a page that only a phone can scroll": {
    blocks: [{ ...space(1, px(650)), effects: [effect(11, early, px(150), fadeIn, "linear")] }],
  },
}
