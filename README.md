# Scroll Story Timeline

A keyframe editor whose playhead is the scroll position. It plays a scrolling page on a phone, a tablet and a desktop at once, finds what breaks on those and on a list of other sizes, and exports the page or its scroll ranges. It runs in the browser, with no server.

It's written in Stet, whose pages are experimental. It has only been tried in Chromium.

    stet run --watch    # serves the page, and needs Node 22.15 or later
    stet prove          # proves the claims
    stet test           # runs the tests, some of them in Chromium
    stet test --scripts # also plays the exported CSS and page, times photos, and tries Ctrl with the wheel
    stet release        # writes the site to site/dist

## Using it

It opens on a sample that works on a desktop and fails on the other two.

1. **Scroll** any preview by the wheel, a drag or the keys, or scrub the ruler. A preview's size opens a choice of others.
2. **Add blocks** of text, pictures or space, and order them by their handles. Pick one to edit it, pin it or give it an effect.
3. **Anchor** an effect's start and end to events, such as a heading's middle reaching the middle of the screen. Drag its bar and keyframes in the timeline. Escape cancels a drag.
4. **Pick a problem** to see it happen. Fix tries a few small changes, and makes the first that solves it on every checked size, or else on the previews, without troubling anything that worked.
5. **Check other sizes** below the previews' problems. Picking one of theirs gives that size to a preview. Under "Edit sizes", type or paste more, such as 412 x 915.
6. **Mark a block** "As intended" in Edit, if what's reported about it is your design. The Problems tab names the marked blocks, below the other sizes.
7. **Export** the page as one HTML file, or the previews' ranges as CSV, JSON or scroll-driven CSS.

The story is kept in the browser, and Story saves it to a file with its pictures. Press `?` for the shortcuts. Once a block is picked, Tab goes through its bars in the timeline.

## The rules that it keeps

The proofs cover every story, at every size that a preview can have. They all stop at the same places, and what lies beyond is only tested:

- **Measuring.** The rules trust the size that's worked out for each block and gap, and where lines break. Text that's wider than it was measured can run off the screen with no report.
- **How an effect looks partway.** That's how far it has got between its ends, the look between two keyframes, and how much a block is faded, wiped or scaled, even by one effect.
- **The editor around the rules.** That's what it passes to them, all that it draws and says, editing, dragging, Undo and saving.

The proofs also say nothing of a calculation that stops with an error, as on a number beyond 64 bits. Below, "reported" and "listed" leave out blocks that are marked as intended, unless a row names them.

| Rule | Proved | Only tested |
|-|-|-|
| A scroll position looks the same from above and from below. | Scrolling a preview to a position puts all three in the same places, wherever it came from. A scroll of no distance moves no preview, and nor does scrolling a page that's too short. | That what's drawn depends only on the story and those places. |
| The three previews scroll together. | A preview goes as far as it's scrolled, within its page. None goes up while another goes down. Taking one to its top or bottom takes the others to theirs, if it can scroll. While one is partway through a pin and short of its bottom, the others are in that pin too, or at their bottom if the pin never starts there. That isn't so for two pins whose starts and ends come in different orders on two screens. | Which of two such pins is shared, that blocks with no pin are centered together, and moving in proportion in between. |
| A pin pushes later content down by exactly its distance. | Each block, and the page's end, moves down by exactly the distances of the pins above it. A pin begins as its chosen edge meets the screen's, or at once if the page opens past there. Effects aside, a block stands still only for its pin, and never runs into the next block. | |
| Anchors are worked out for each screen. | An effect starts and ends where its anchors' events first happen, plus their offsets. An end "after a distance" is that far from the start. An end that would come before the start is put at the start. | |
| An effect that ends beyond the bottom is reported for each screen where it does. | Exactly those effects are reported as unable to finish, with the right distance. A marked block's are reported too, as notes. On a screen with no problems, every effect of an unmarked block has reached its last keyframe by the bottom. | |
| Text that's never fully visible is reported. | Text is reported exactly when it's fully visible at no scroll position, counting in whole pixels. Fully visible means that its box is all on screen, isn't faded or wiped, isn't under a picture, and overlaps no other text. One such position is enough, however small the text is there. It's said to overlap other text exactly when it would be fully visible somewhere without that text. | Which of the other reasons is given. |
| A word that's cut is reported. | A text has "Word is cut" exactly when one of its words is broken into parts and is found to have known widths, and that names the first. Fix goes by every other problem, and never by this one. | Which words have known widths, that the parts are those that are drawn, and that a text has just one such problem on each screen. |
| No character is ever split. | Nothing. | Lines and titles, on generated words of emoji, accents and several scripts. |
| An effect or a picture that nobody sees is reported. | A picture is said to be never seen exactly when no part of it is ever drawn on the screen. An effect is said to play unseen exactly when no part of its block is drawn there while it plays, unless it has another problem or is on empty space. | |
| The list has every problem, and no others. | Every problem that's found is listed under its block or effect and its screen. That includes each pin that outlasts the page, and each effect that has no distance to play in or is over as the page opens. No problem is found in a pin or an effect that works. | That the previews' list adds nothing to what was found, its order, and whether an effect "jumps" or "never plays". |
| A problem is reported for exactly the checked sizes where it happens. | A problem is listed under "Other sizes" exactly when it happens at a size that's on the list and that no preview has. An answer is never given for an earlier version of the story. A picked size goes to the preview nearest in width, or the first in a tie. | The counts, when the story is said to work, and waiting for a pause. |
| Marking a block changes nothing that a reader sees or that's reported about another block. Taking the mark off gives the problems that there would have been. | Marks change no layout, and no problem of an unmarked block. Exactly the problems of marked blocks, their pins and their effects are set aside, on every checked size. | That the switch changes only the mark, that edits and duplicates keep it, and that Fix's guesses, the exports and the page ignore it. |
| Fix solves a problem and troubles nothing that worked. | This row leaves out cut words. On every checked size, a pin, text, picture or effect that had no problem still has none, marked or not. One that had a problem may get a worse one. Fix takes the first of its guesses that solves the problem on every checked size. Failing that, if a preview has the problem, it takes the first that solves it on the previews, and knows exactly where it remains. It gives up only when no guess would do. A guess only adds space at the end, or moves one effect's start and end. | That the guesses are any good, and that making one alters nothing else. |
| Fix hides nothing that a reader saw. | Each picture that was found to be fully visible, and each effect that was found to play in sight, still is. An effect that Fix moves is found to play in sight on the sizes that it had to solve. | Finding those pictures and effects. |
| Fix never takes away a line that a reader could read. | On every checked size, each line that was fully visible at some scroll position, taken alone, still is, even if its text had a problem or is marked. No line is changed. | Where a line lies within its block. |
| The downloaded page shows what a preview of its size does. | Only that the download is refused exactly when a photo is missing or isn't labeled as a picture. A damaged photo isn't noticed. | All the rest. The page's script is a second copy of the rules, in JavaScript, and no proof covers it. |
| A story that you've worked on is only replaced from the Story menu if you say so. | Nothing. | Each way of replacing it, each answer, and work that's in another tab or couldn't be stored. |
| The exports have the previews' ranges. | The table, the CSV and the JSON are made from one row for each pin and effect on each screen, with that preview's numbers. The CSS is made from one section for each screen, and a window of a preview's size falls in that size's section. | Writing the files, which includes the JSON's keyframes and every number in the CSS, and that no two blocks or effects share an id. |
| The previews, the downloaded page and the exported CSS agree on which block is on top. | Nothing. | Every mix of pins and effects on two blocks that overlap, in site/test/layers.mjs. |

It's also proved that:

- Keyframes stay in order, with one at each end. An effect that has got as far as a keyframe has exactly that keyframe's look.
- The moves of a block's effects add up.
- A block's "Fully visible" bars in the timeline cover exactly the positions where it's fully visible.

site/test/exported_css.mjs exports four stories from the built page, plays their CSS in Chromium at all three sizes, and compares the page's length and every block with the previews. It also checks that no block's letters are cut off above or below.

site/test/published_page.mjs downloads the pages of thirteen stories, eight of them random, and opens each from disk at its previews' sizes. Going down and coming up, it compares the length, the lines and every block's place, opacity and wipe with the previews, and checks that no line breaks inside a character. Set STORIES for more random ones. site/test/reading.mjs tries resizing, scrollbars, address bars, reduced motion, scripts off, copying text and what a screen reader is told.

site/test/photo_speed.mjs times the wheel, drags, the ruler and Play with 20 and 40 large photos. None may keep the page busy for more than twice as long as with drawings, or than two frames.

A stored or opened story's ids, limits, sizes and keyframes are checked as it's read.

## Decisions and limits

- **Scrolling together** means showing the same moment of the story. The previews are matched at each pin, and then at each block where there's room, so their pixel positions differ. If one screen opens or ends in a pin, the others skip ahead to stay with it. If two pins overlap in different orders on two screens, the upper one is shared.
- **Fully visible** means opaque, not wiped, not under a picture and wholly on screen, all at once. A block is drawn over those above it, and a faint or transparent picture still covers text, so a deliberate overlay is reported. The timeline's "on screen" bar ignores effects, so it may not line up with "fully visible".
- **Text on text** isn't fully visible either. It mustn't overlap any drawn part of another text's box, however faint, whichever is on top. Boxes that only touch don't overlap, and what's wiped away or has no opacity isn't drawn. Text over a picture takes nothing from the picture's bar.
- **In sight** means that some of a block is drawn on the screen, however faintly, even under another block. As in the previews, an opacity below 0.01% counts as none. Empty space and its effects are never reported as unseen. Text with no letters draws nothing, so its effects are.
- It also reports a pin that outlasts the page, an effect that's over when the page opens, and one whose end doesn't come after its start. That last kind jumps at its start.
- **A word that's too long for a line** is cut with no hyphen, and is a problem beside any others that its block has. A word is whatever lies between plain spaces or line breaks. One that holds an emoji, or a letter of a script whose widths are guessed, isn't reported. That leaves Latin, Greek and Cyrillic, apart from the letters that Vietnamese and classical Greek add. A guessed symbol, such as ™, doesn't excuse a word. Fix isn't offered for a cut word alone, and doesn't count one, so it can succeed while a word is still cut.
- **A line can be read** if its own box, as wide as its letters, is fully visible at some scroll position in a preview. A wipe that doesn't reach it leaves it readable, and a blank line has nothing to read. On a page that's too short to scroll, that goes by the preview, which shows the effects as they are at 0, though the exports apply none.
- **Fix** passes over a guess that would take away such a line, and may pass over one that would hide something else. It only adds space or retimes the troubled block's own effects, so for two texts that collide, it may offer nothing.
- **The checked sizes** are the three previews' and the story's list, which has up to 24, with no repeats. A listed size that a preview has is only counted under that preview. The rest are under "Other sizes", which says "Checking…" from any change until it has the answer for the story as it then is. The story is only said to work when neither has a problem, and Export counts both. The Problems tab shows both counts, as in "6 + 23". The timeline's flags and the warnings in Edit are about the previews alone.
- **"As intended"** sets aside every problem of a block, its pin and its effects, on every checked size, including any that a later edit brings. They leave the lists, the counts, the flags, the red of an effect's bar and ranges, and the warnings in Edit. The mark changes nothing that a reader sees, no export, and nothing that's reported about another block, so text under a marked block is still reported. Taking it off gives the problems that the story would have had without it. Fix isn't offered for a marked block, and spares it as it does any other.
- **A marked block's effect that ends beyond the bottom** is still reported, since SPEC.md says that every such effect is. It's a gray note under the block's name in the Problems tab, with each screen and distance. It isn't counted or flagged, and has no Fix.
- **A story with marked blocks** is said to work once no other block has a problem, along with how many are marked, whether or not those have any. It's then not said that all of the text can be read, and only said that every effect finishes if there's no such note. The mark is off for new blocks and in older stories, is saved with the story, stays through edits and moves, and goes to a duplicate.
- **Fix is for a block or an effect,** so both of its buttons do the same, and a problem "remains" wherever that still has any. It first tries enough space for every size. If that would harm something, it may add just what the previews need. With 64 blocks, it takes about a quarter of a second, and about 5 seconds if all of them collide and 24 sizes are listed.
- **The downloaded page** is one file that fetches nothing, and shows what a preview of its window's size would, leaving out any scrollbar. It applies no effects where it's too short to scroll, and no pins or effects with reduced motion or with scripts off. With scripts off, or on paper, the browser breaks the lines. A missing photo refuses the download, and a problem doesn't. A heading with no words is passed over for the title. The browser's Find doesn't match a phrase that runs over the end of a line.
- **On a phone,** the page is laid out for the window as it is with the address bar away. Some browsers, such as those inside apps, really resize the page as their bars slide. On a touch screen in those, a change of up to 120 px in height alone is taken for a bar, and moves no anchor. That's only been tried in Chromium's emulation.
- A block that opens above its pin's line is held where it is. An effect whose anchor's block is deleted follows its own block.
- **The ranges are for this editor's layout,** at the three sizes. A page with other fonts, gaps or sizes has other ranges. Lines are broken by the letter widths of Times and Helvetica. Those are known for most European languages, including Greek and Russian, and for the euro sign and thin spaces. Soft hyphens and invisible characters take no room, and a letter with separate accents is as wide as the accented letter, or else as the plain one. A line never breaks at a soft hyphen or a thin space, unless that's where a word is cut. Widths are guessed for other scripts and symbols, whose text may have the wrong number of lines, or overflow with no report.
- **An emoji counts as one character,** however many parts it has, and its width is a guess: 1.1 times the text's size. A device may draw it wider, or as several pictures if it doesn't know that emoji. Neither a line nor a shortened title ever breaks inside an emoji, or between a letter and its accent.
- **On a page that's too short to scroll,** the exported CSS applies no effects, which is better than freezing hidden text. The preview shows them as they are at 0, and every one is reported.
- **Replacing a story** by an empty one, the sample or a file asks first, unless the open story has no blocks, is the untouched sample or equals the new one. A sample with another screen size, another list of sizes or a marked block counts as touched. An empty story keeps both, and the sample or a file brings its own. There's one story for all tabs, and only that tab's Undo has the old one. Undo holds 200 steps, so the old story can be lost even before a reload.
- While a dialog is open, notices stay in a strip below it, with the newest first. Scroll the strip for the rest.
- If a change can't be stored, the page says so, and the browser asks before leaving. If the stored story can't be read, the page shows the sample, and the next change sets the old text aside in storage as `story.unread`.
- Your pictures are shrunk to 1,400 pixels, and stay in the browser's storage after their blocks are deleted. A change in another tab clears this tab's Undo.
- A missing or damaged photo isn't listed as a problem, and opening a good file doesn't replace a damaged one. Photos are shrunk by their longest side, and don't stay animated.
- Typing "1,366 x 768" as a size adds 366 × 768. Typing a number that's too large leaves its first digits.
- Another program's JSON can open as an empty story, if it has a "story" object.
- Zoomed far out, the downloaded page can miss a hard cut at its very bottom.
- Picking another size's problem drops the preview's old size, unless that's on the list.
- Text over a picture counts as readable, and lines run from the left in every script.
- The CSV has no byte-order mark, and Delete works behind an open menu.

## The code

- site/src/rules has the rules and their claims, with no vars or views. Start with story.stet, layout.stet and findings.stet.
- site/src/state has the open story, the selection, the playhead and the check of other sizes, which runs in a worker.
- site/src/publishing writes the downloaded page. Its layout.html and style.html repeat rules and numbers from site/src/rules, so change them together.
- site/src/views has the views, each beside its styles and page tests.

It uses Stet's look, sortable, panes, data_table, code_view, undo, uploads, icons, dialog, toasts, tabs, menus, tooltips, shortcuts and combobox's MultiSelect. Two parts that might fit were left:

- extra/zoomable scales a picture both ways and pans by dragging, where the timeline stretches one way and its drags move keyframes.
- range_slider has two thumbs and fixed limits, where an effect has any number of keyframes and may run past the page.
