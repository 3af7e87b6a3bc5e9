# Scroll Story Timeline

A keyframe editor whose playhead is the scroll position. It plays a scrolling page on a phone, a tablet and a desktop at once, finds what breaks on those and on a list of other sizes, and exports the page or its scroll ranges. It runs in the browser, with no server.

It's written in Stet, whose pages are experimental. It has only been tried in Chromium.

    stet run --watch    # serves the page, and needs Node 22.15 or later
    stet prove          # proves the claims
    stet test           # runs the tests, some of them in Chromium
    stet test --scripts # also plays the exported CSS and page, and tries Ctrl with the wheel
    stet release        # writes the site to site/dist

## Using it

It opens on a sample that works on a desktop and fails on the other two.

1. **Scroll** any preview by the wheel, a drag or the keys, or scrub the ruler. A preview's size opens a choice of others.
2. **Add blocks** of text, pictures or space, and order them by their handles. Pick one to edit it, pin it or give it an effect.
3. **Anchor** an effect's start and end to events, such as a heading's middle reaching the middle of the screen. Drag its bar and keyframes in the timeline. Escape cancels a drag.
4. **Pick a problem** to see it happen. Fix tries a few small changes, and makes the first that solves it on every checked size, or else on the previews, without troubling anything that worked.
5. **Check other sizes** below the previews' problems. Picking one of theirs gives that size to a preview. Under "Edit sizes", type or paste more, such as 412 x 915.
6. **Mark a block** "As intended" in Edit, if what's reported about it is your design. The Problems tab names the marked blocks, below the other sizes.
7. **Export** the page as one HTML file, or the previews' ranges as CSV, JSON or scroll-driven CSS.

The story is kept in the browser, and Story saves it to a file with its pictures. Press `?` for the shortcuts. Once a block is picked, Tab goes through its bars in the timeline.

## The rules that it keeps

The proofs cover every story and screen size. They say nothing of a call that panics, as on a number beyond 64 bits, and nothing of what the views draw or pass to the rules. Page tests check that. Where a row says that a problem is reported or listed, it leaves out blocks that are marked as intended, unless it names them.

| Rule | Proved | Only tested |
|-|-|-|
| A scroll position looks the same from above and from below. | Two scrolls of a preview that end at one position leave the same playhead, wherever they began. The exceptions are a scroll of no distance, and a scroll of a page that's too short for it, and neither moves any preview. | That the previews are drawn from just the story and that playhead. |
| The three previews scroll together. | None goes up while another goes down, even as one takes over from another, and none leaves its page. One goes as far as it's scrolled, and no other goes the opposite way. If one can scroll, taking it to its top or bottom takes the others to theirs. While one is partway through a pin and short of its bottom, the others are in that pin too, or at their bottom if it never starts there. That leaves out pins whose starts and ends come in different orders on two screens. | That they move in proportion in between, that blocks with no pin are centered together, and which of two such pins is shared. |
| A pin pushes later content down by exactly its distance. | Each block's top, and the page's end, is where it would be with no pins, plus the distances of the pins above it. A block gets the height that it was measured at. Its pin begins as its chosen edge meets the screen's, or at once if the page opens past there. Before its effects are applied, it stands still for just its pin, otherwise moves with the page, and never runs into the next block. | Measuring text, pictures and the gap between blocks. |
| Anchors are worked out for each screen. | Each effect starts and ends where its anchor's event first happens, plus its offset. So a block's middle is at the screen's middle, to within a pixel, where that anchor falls. An end "after a distance" is that far from its start. An end that would come before its start is put at the start. | How far an effect has got between its ends. |
| An effect that ends beyond the bottom is reported for each screen where it does. | All three screens are inspected, with every effect. One is reported as unable to finish exactly when it ends beyond the bottom, with the right distance. That includes a marked block's effects, which are reported as notes. If a screen has no problems to mend, every effect of an unmarked block is at its last keyframe at the bottom. | The notes' words, and showing them under the right block. |
| Text that's never fully visible is reported. | Text is reported exactly when it's fully visible at no whole-pixel scroll position. It's fully visible exactly when none of its effects fades or wipes it, no picture is drawn over any of it, no other text is drawn at any point of its box, and all four edges are on screen once it's moved and scaled. Its effects' moves add up. It's said to overlap other text exactly when it would be fully visible somewhere if there were no other text. | The look between two keyframes, how much several effects fade, wipe or scale together, and which of the other reasons a report gives. |
| An effect or a picture that nobody sees is reported for each screen where that happens. | A block is in sight exactly when some point of it is drawn on the screen. An effect is said to play unseen exactly when it has no other problem, isn't on empty space, and its block is in sight at no whole-pixel position from its start to its end. A picture is said to be never seen exactly when it's in sight at no position. | The look between two keyframes, and how much several effects fade, wipe or scale together. |
| The list has every problem. | Whatever is found is listed under its block or effect and its screen, and nothing else is. That includes every pin that outlasts the page and every effect that has no distance to play in or is over as the page opens, and no pin or effect that works. | The words and their order, and whether such an effect "jumps" or "never plays". |
| A problem is reported for exactly the checked sizes where it happens. | The rows above hold at any size. A problem is listed under "Other sizes" exactly when its size is on the list, no preview has that size, and the problem happens there. An answer is only given for the very story that was checked. A picked size goes to the preview nearest in width, or the first in a tie. | The counts, when the story is said to work, waiting for a pause, and editing the list. |
| Marking a block changes nothing that a reader sees or that's reported about another block, and taking the mark off gives the problems that there would have been. | Two stories that differ only in their marks have the same layout at every size, which is what a preview plays. A block that's marked in neither has the same problems in both. On every checked size, the problems to mend are exactly those found, less those of marked blocks and their effects. With no marks, nothing is set aside. | That the switch changes only the mark, that edits and duplicates keep it and don't depend on it, that the exports and the page ignore it, and the list of marked blocks. |
| Fix solves a problem and troubles nothing that worked. | After a fix, no pin, text, picture or effect, marked or not, has a problem on a checked size where it had none. On each, every picture that was found to be fully visible, and every effect that was found to play in sight, still is. Fix takes the first of its guesses that does that and leaves the block or effect with no problem on any checked size. Failing that, and only if a preview has the problem, it takes the first that leaves none on the previews, and knows exactly the sizes where it remains. An effect that's moved plays in sight on those sizes that it had to solve. The change only adds space at the end, or moves one effect's start and end. Fix gives up only when none of its guesses would do. | Finding which pictures and effects can be seen, that the guesses are any good, including how much space they add, that marks don't change them, and that making the change alters nothing else. |
| The downloaded page shows what a preview of its size does. | The download is refused exactly when a block's photo is missing or isn't a picture. | All the rest. The page's script is a second copy of the rules, in JavaScript, and no proof covers it. |
| A story that you've worked on is only replaced from the Story menu if you say so. | | All of it: each way of replacing it, each answer, and work that's in another tab or couldn't be stored. |
| The exports have the previews' ranges. | The rows behind the table, the CSV and the JSON have each pin and effect on each screen, with that preview's numbers, and there are no more rows than that. The CSS has one section for each screen, and a window of a preview's size gets the section for that size. | That no two blocks or effects share an id, writing the rows as text, the JSON's keyframes, and all of the CSS's text. |

It's also proved that keyframes stay in order with one at each end, that an effect shows each keyframe exactly at its place, and that the timeline's "fully visible" spans hold every position where the block is, and no others.

site/test/exported_css.mjs exports four stories from the built page, plays their CSS in Chromium at all three sizes, and compares the page's length and every block with the previews. It also checks that no block's letters are cut off above or below.

site/test/published_page.mjs downloads the pages of twelve stories, eight of them random, and opens each from disk at its previews' sizes. Going down and coming up, it compares the length, the lines and every block's place, opacity and wipe with the previews. Set STORIES for more random ones. site/test/reading.mjs tries resizing, scrollbars, address bars, reduced motion, scripts off, copying text and what a screen reader is told.

Line breaking, editing, dragging, Undo, saving and where notices go are only tested. A stored or opened story's ids, limits, sizes and keyframes are checked as it's read.

## Decisions and limits

- **Scrolling together** means showing the same moment of the story. The previews are matched at each pin, and then at each block where there's room, so their pixel positions differ. If one screen opens or ends in a pin, the others skip ahead to stay with it. If two pins overlap in different orders on two screens, the upper one is shared.
- **Fully visible** means opaque, not wiped, not under a picture and wholly on screen, all at once. A block is drawn over those above it, and a faint or transparent picture still covers text, so a deliberate overlay is reported. The timeline's "on screen" bar ignores effects, so it may not line up with "fully visible".
- **Text on text** isn't fully visible either. It mustn't overlap any drawn part of another text's box, however faint, whichever is on top. Boxes that only touch don't overlap, and what's wiped away or has no opacity isn't drawn. Text over a picture takes nothing from the picture's bar.
- **In sight** means that some of a block is drawn on the screen, however faintly, even under another block. As in the previews, an opacity below 0.01% counts as none. Empty space and its effects are never reported as unseen. Text with no letters draws nothing, so its effects are.
- It also reports a pin that outlasts the page, an effect that's over when the page opens, and one whose end doesn't come after its start. That last kind jumps at its start.
- **Fix** may pass over a guess that would hide something. It only adds space or retimes the troubled block's own effects, so for two texts that collide, it may offer nothing.
- **The checked sizes** are the three previews' and the story's list, which has up to 24, with no repeats. A listed size that a preview has is only counted under that preview. The rest are under "Other sizes", which says "Checking…" from any change until it has the answer for the story as it then is. The story is only said to work when neither has a problem, and Export counts both. The Problems tab shows both counts, as in "6 + 23". The timeline's flags and the warnings in Edit are about the previews alone.
- **"As intended"** sets aside every problem of a block, its pin and its effects, on every checked size, including any that a later edit brings. They leave the lists, the counts, the flags, the red of an effect's bar and ranges, and the warnings in Edit. The mark changes nothing that a reader sees, no export, and nothing that's reported about another block, so text under a marked block is still reported. Taking it off gives the problems that the story would have had without it. Fix isn't offered for a marked block, and spares it as it does any other.
- **A marked block's effect that ends beyond the bottom** is still reported, since SPEC.md says that every such effect is. It's a gray note under the block's name in the Problems tab, with each screen and distance. It isn't counted or flagged, and has no Fix.
- **A story with marked blocks** is said to work once no other block has a problem, along with how many are marked, whether or not those have any. It's then not said that all of the text can be read, and only said that every effect finishes if there's no such note. The mark is off for new blocks and in older stories, is saved with the story, stays through edits and moves, and goes to a duplicate.
- **Fix is for a block or an effect,** so both of its buttons do the same, and a problem "remains" wherever that still has any. It first tries enough space for every size. If that would harm something, it may add just what the previews need. With 64 blocks, it takes about a quarter of a second, and up to 3 seconds if all of them collide and 24 sizes are listed.
- **The downloaded page** is one file that fetches nothing, and shows what a preview of its window's size would, leaving out any scrollbar. It applies no effects where it's too short to scroll, and no pins or effects with reduced motion or with scripts off. With scripts off, or on paper, the browser breaks the lines. A missing photo refuses the download, and a problem doesn't. A heading with no words is passed over for the title. The browser's Find doesn't match a phrase that runs over the end of a line.
- **On a phone,** the page is laid out for the window as it is with the address bar away. Some browsers, such as those inside apps, really resize the page as their bars slide. On a touch screen in those, a change of up to 120 px in height alone is taken for a bar, and moves no anchor. That's only been tried in Chromium's emulation.
- A block that opens above its pin's line is held where it is. An effect whose anchor's block is deleted follows its own block.
- **The ranges are for this editor's layout,** at the three sizes. A page with other fonts, gaps or sizes has other ranges. Lines are broken by the letter widths of Times and Helvetica. Those are known for most European languages, including Greek and Russian, and guessed for other scripts, whose text may have the wrong number of lines, or overflow with no report.
- **On a page that's too short to scroll,** the exported CSS applies no effects, which is better than freezing hidden text. The preview shows them as they are at 0, and every one is reported.
- **Replacing a story** by an empty one, the sample or a file asks first, unless the open story has no blocks, is the untouched sample or equals the new one. A sample with another screen size, another list of sizes or a marked block counts as touched. An empty story keeps both, and the sample or a file brings its own. There's one story for all tabs, and only that tab's Undo has the old one, until a reload.
- While a dialog is open, notices stay in a strip below it, with the newest first. Scroll the strip for the rest.
- If a change can't be stored, the page says so, and the browser asks before leaving. If the stored story can't be read, the page shows the sample, and the next change sets the old text aside in storage as `story.unread`.
- Your pictures are shrunk to 1,400 pixels, and stay in the browser's storage after their blocks are deleted. A change in another tab clears this tab's Undo.

## The code

- site/src/rules has the rules and their claims, with no vars or views. Start with story.stet, layout.stet and findings.stet.
- site/src/state has the open story, the selection, the playhead and the check of other sizes, which runs in a worker.
- site/src/publishing writes the downloaded page. Its layout.html and style.html repeat rules and numbers from site/src/rules, so change them together.
- site/src/views has the views, each beside its styles and page tests.

It uses Stet's look, sortable, panes, data_table, code_view, undo, uploads, icons, dialog, toasts, tabs, menus, tooltips, shortcuts and combobox's MultiSelect. Two parts that might fit were left:

- extra/zoomable scales a picture both ways and pans by dragging, where the timeline stretches one way and its drags move keyframes.
- range_slider has two thumbs and fixed limits, where an effect has any number of keyframes and may run past the page.
