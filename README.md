# Scroll Story Timeline

A keyframe editor whose playhead is the scroll position. It plays a scrolling page on a phone, a tablet and a desktop at once, finds what breaks on each, and exports the scroll ranges. It runs in the browser, with no server.

It's written in Stet, whose pages are experimental. It has only been tried in Chromium.

    stet run --watch    # serves the page, and needs Node 22.15 or later
    stet prove          # proves the claims
    stet test           # runs the tests, some of them in Chromium
    stet release        # writes the site to site/dist

## Using it

It opens on a sample that works on a desktop and fails on the other two.

1. **Scroll** any preview by the wheel, a drag or the keys, or scrub the ruler. A preview's size opens a choice of others.
2. **Add blocks** of text, pictures or space, and order them by their handles. Pick one to edit it, pin it or give it an effect.
3. **Anchor** an effect's start and end to events, such as a heading's middle reaching the middle of the screen. Drag its bar and keyframes in the timeline. Escape cancels a drag.
4. **Pick a problem** to see it happen. Fix tries a few small changes, and makes the first that solves it on all three screens without troubling anything that worked.
5. **Export** the ranges as CSV, JSON or scroll-driven CSS.

The story is kept in the browser, and Story saves it to a file with its pictures. Press `?` for the shortcuts.

## The rules that it keeps

The proofs cover every story and screen size. They say nothing of a call that panics, as on a number beyond 64 bits, and nothing of what the views draw.

| Rule | Proved | Only tested |
|-|-|-|
| A scroll position looks the same from above and from below. | Two scrolls of a preview that end at one position leave the same playhead, wherever they began. | That the previews are drawn from just the story and that playhead. |
| A pin pushes later content down by exactly its distance. | Each block's top, and the page's end, is where it would be with no pins, plus the distances of the pins above it. A block stands still for just its pin, and otherwise moves with the page, before its effects are applied. | The blocks' heights, and where a pin begins. |
| An effect that ends beyond the bottom is reported for each screen where it does. | All three screens are inspected, with every effect. One is reported as unable to finish exactly when it ends beyond the bottom, with the right distance. If a screen has no reports, every effect there is at its last keyframe at the bottom. | Turning an anchor into a position, apart from the proved step that finds when an edge first meets a line. Listing the reports. |
| Text that's never fully visible is reported. | Text is reported exactly when it's fully visible at no whole-pixel scroll position. | What counts as fully visible at one position, and how effects combine. |

It's also proved that keyframes stay in order with one at each end, that an effect shows each keyframe exactly at its place, and that no preview scrolls outside its page.

The other reports, Fix, the exports, line breaking, dragging, Undo and saving are only tested. The exported CSS is tested as text. It was also played once in Chromium at the phone's size, by hand, and matched the previews' numbers.

## Decisions and limits

- **Scrolling together** means showing the same moment of the story. The previews are matched at each block and pin, so their pixel positions differ.
- **Fully visible** means opaque, not wiped and wholly on screen, all at once. One block that's moved over another isn't noticed. The timeline marks it only while the block would be on screen without its effects.
- It also reports a pin that outlasts the page, an effect that's over when the page opens, and one whose end doesn't come after its start. That last kind jumps at its start.
- A block that opens above its pin's line is held where it is. An effect whose anchor's block is deleted follows its own block.
- **The ranges are for this editor's layout,** at the three sizes. A page with other fonts, gaps or sizes has other ranges. Lines are broken by the letter widths of Times and Helvetica, which are guessed outside Latin-1.
- Your pictures are shrunk to 1,400 pixels, and stay in the browser's storage after their blocks are deleted. A change in another tab clears this tab's Undo.

## The code

- site/src/rules has the rules and their claims, with no vars or views. Start with story.stet, layout.stet and findings.stet.
- site/src/state has the open story, the selection and the playhead.
- site/src/views has the views, each beside its styles and page tests.

It uses Stet's look, sortable, panes, data_table, code_view, undo, uploads, icons, dialog, toasts, tabs, menus, tooltips and shortcuts. Three parts that might fit were left:

- extra/zoomable scales a picture both ways and pans by dragging, where the timeline stretches one way and its drags move keyframes.
- range_slider has two thumbs and fixed limits, where an effect has any number of keyframes and may run past the page.
- combobox is for picking by typing, and the lists here are short enough for a select.
