// The stories whose CSS is played, as the editor saves them.
const px = amount => ({ amount, unit: "px" })
const vh = amount => ({ amount, unit: "vh" })
const space = (id, height) => ({ id, content: { space: px(height) } })
const picture = (id, shape) => ({
  id,
  content: { picture: { name: "*/ }", source: { scene: "dawn" }, shape } },
})

function effect(id, easing, start, length, poses) {
  const keyframes = Object.entries(poses).map(([at, pose]) => ({ at: Number(at), pose }))
  return { id, name: "Effect", easing, start, end: { after: length }, track: { keyframes } }
}

const early = { event: "page_top", offset: px(-100) }
const entering = { event: "top_reaches", line: 100 }
const fadeIn = { 0: { opacity: 0 }, 100: {} }

const awkward = [
  {
    // This opens already pinned, and partway through its effect.
    ...space(1, 100),
    pin: { edge: "bottom", distance: px(150) },
    effects: [effect(11, "linear", early, px(300), fadeIn)],
  },
  space(2, 900),
  {
    // These effects overlap, and both change everything.
    ...picture(3, "tall"),
    pin: { edge: "top", distance: vh(40) },
    effects: [
      effect(31, "ease_in", entering, vh(120), {
        0: { opacity: 20, x: -30, y: 10, scale: 50, cover: 30 },
        40: { opacity: 90, x: 10, scale: 150 },
        100: { y: -5, cover: 10 },
      }),
      effect(32, "ease_in_out", { event: "middle_reaches", line: 80 }, px(500), {
        0: { opacity: 50, x: 20, y: -20, scale: 120, cover: 80 },
        100: { opacity: 80, scale: 90 },
      }),
    ],
  },
  // One effect jumps, and the other ends past the bottom, as its block's pin does.
  { ...picture(4, "wide"), effects: [effect(41, "linear", entering, px(0), fadeIn)] },
  {
    ...space(5, 100),
    pin: { edge: "middle", distance: px(600) },
    effects: [effect(51, "ease_out", entering, px(2000), fadeIn)],
  },
]

export const stories = {
  "the sample": null,
  "awkward effects": { blocks: awkward },
  "screens of one width": {
    blocks: awkward.slice(0, 3),
    screens: {
      phone: { width: 1024, height: 1366 },
      tablet: { width: 1024, height: 600 },
      desktop: { width: 1024, height: 768 },
    },
  },
  "a page that only a phone can scroll": {
    blocks: [{ ...space(1, 650), effects: [effect(11, "linear", early, px(150), fadeIn)] }],
  },
}
