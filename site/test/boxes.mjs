// This runs in the browser. It makes a page of plain boxes as the exported CSS's comment says, and
// takes only the blocks' sizes and the gap between them from the preview.
export function stackBoxes(css, boxes) {
  const markup = boxes.map(({ id, isPinned, left, width, height }) => {
    const style = `margin-left: ${left}px; width: ${width}px; height: ${height}px`
    const box = `<div class="block-${id}" style="${style}"></div>`
    return isPinned ? `<div class="block-${id}-pin">${box}</div>` : box
  })

  const gap = boxes[0].top
  document.write(`<!doctype html><style>${css}</style><body style="margin: 0">
    <main class="story" style="display: grid; gap: ${gap}px; padding: ${gap}px 0">
      ${markup.join("")}
    </main>`)
  document.close()
}
