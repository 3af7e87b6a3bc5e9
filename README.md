# Scroll Story Timeline

A scrolling page that works on its designer's monitor often falls apart on a phone. This editor finds that out before her readers do. She stacks text and pictures, pins some in place, and ties effects to the scroll position. It plays her story on a phone, a tablet and a desktop at once, reports what breaks on those and on other sizes, and exports the page or its scroll ranges.

It runs in the browser, with no server. It's written in Stet, whose pages are experimental, and has only been tried in Chromium.

## Try it

Run `stet run --watch`, which needs Node 22.15 or later, and open the address that it prints.

1. The page opens on a sample story. The Problems tab says "6 + 23", which means 6 problems on the three previews and 23 on other sizes.
2. Press the first **Fix**. It retimes the effect "Slide in", which leaves 5 + 19.
3. Press the first **Fix** again. It adds 27 vh of space, and the page says "It works on all three screens and 9 other sizes". A vh is a hundredth of the screen's height.
4. Press **Export**, and then **Download CSV**. "Slide in" plays from 1474 to 2032 on Phone, from 2175 to 2849 on Tablet, and from 2296 to 2929 on Desktop. Those are pixels scrolled from the top.

To work on a story of your own:

- **Add blocks** of text, pictures or space, and order them by their handles. Pick one to edit it, pin it or give it an effect.
- **Anchor** an effect's start and end to events, such as a heading's middle reaching the middle of the screen. Drag its bar and keyframes in the timeline. Escape cancels a drag.
- **Scroll** any preview by the wheel, a drag or the keys, or scrub the ruler. A preview's size opens a choice of others, and "Edit sizes" takes more to check, such as 412 x 915.
- **Pick a problem** to see it happen. If it's your design, mark its block "As intended" in Edit.

Press `?` for the shortcuts. Once a block is picked, Tab goes through its bars in the timeline.

## What's proved and what's only tested

The rules for layout, scrolling, finding problems and Fix are proved for every story, at every size that a preview can have. Each subject under "The rules" says just how far its proofs go. They all stop at three places, and what lies beyond is only tested:

- They trust the size that's measured for each block and gap, and where lines break.
- They trust how an effect looks partway. That's how far it has got, the look between two keyframes, and how much a block is faded, wiped or scaled, even by one effect.
- They leave out the editor around the rules. That's what it passes to them, all that it draws and says, editing, dragging, Undo and saving.

The proofs also say nothing of a calculation that stops with an error, as on a number beyond 64 bits.

    stet prove          # proves the claims
    stet test           # runs the tests, some of them in Chromium
    stet test --scripts # also runs site/test, on the built page
    stet release        # writes the site to site/dist

## The rules

"Reported" and "listed" leave out blocks that are marked as intended, unless a rule names them.

### Pins and effects

It's proved that:

- A pin moves each later block, and the page's end, down by exactly its distance.
- A pin begins as its chosen edge meets the screen's. If the page opens past there, the block is held at once, where it is.
- Effects aside, a block stands still only for its pin, and never runs into the next block.
- On each screen, an effect starts and ends where its anchors' events first happen, plus their offsets. An end "after a distance" is that far from the start. An end that would come before the start is put at the start.
- Keyframes stay in order, with one at each end. An effect that has got as far as a keyframe has exactly that keyframe's look.
- The moves of a block's effects add up.

It's only tested that an effect whose anchor's block is deleted follows its own block.

### Scrolling together

The previews show the same moment of the story, so their pixel positions differ. They're matched at each pin, and then at each block where there's room. If one screen opens or ends in a pin, the others skip ahead to stay with it.

It's proved that:

- Scrolling a preview to a position puts all three in the same places, whether it came from above or from below.
- A preview goes as far as it's scrolled, within its page, and none goes up while another goes down. Taking one to its top or bottom takes the others to theirs, if it can scroll.
- A scroll of no distance moves no preview, and nor does scrolling a page that's too short.
- While one preview is partway through a pin and short of its bottom, the others are in that pin too, or at their bottom if the pin never starts there. That isn't so for two pins whose starts and ends come in different orders on two screens.

It's only tested that the upper of two such pins is shared, that blocks with no pin are centered together, and that the previews move in proportion in between. So is that what's drawn depends only on the story and the previews' places.

### What counts as seen

- A block is **in sight** if some of it is drawn on the screen, however faintly, even under another block. What's wiped away or has no opacity isn't drawn, and an opacity below 0.01% counts as none. Text with no letters draws nothing.
- A block is **fully visible** if it's opaque, not wiped, wholly on the screen and under no picture, all at once. A block is drawn over those above it, and a faint or transparent picture still covers text, so a deliberate overlay is reported.
- To be fully visible, text also mustn't overlap any drawn part of another text's box, however faint, whichever is on top. Boxes that only touch don't overlap. Text over a picture leaves the picture fully visible.
- A **line can be read** if its own box, as wide as its letters, is fully visible at some scroll position in a preview. A wipe that doesn't reach it leaves it readable, and a blank line has nothing to read.

It's proved that a block's "Fully visible" bars in the timeline cover exactly the positions where it is. The "on screen" bar ignores effects, so the two may not line up.

### Problems

It's proved that on each screen:

- An effect is said to be unable to finish exactly when it ends beyond the bottom, with the right distance. On a screen with no problems, every effect of an unmarked block has reached its last keyframe by the bottom.
- Each pin that outlasts the page is reported. So is each effect that's over as the page opens, or whose end doesn't come after its start. That last kind jumps at its start.
- Text is reported exactly when it's fully visible at no scroll position, counting in whole pixels. One position is enough, however small the text is there. It's said to overlap other text exactly when it would be fully visible somewhere without that text.
- A picture is said to be never seen exactly when it's never in sight.
- An effect is said to play unseen exactly when its block is out of sight all the while that it plays, unless it has another problem or is on empty space. Empty space is never reported as unseen.
- Every problem that's found is listed under its block or effect and its screen. No problem is found in a pin or an effect that works.

It's only tested which other reason is given for unreadable text, and whether an effect "jumps" or "never plays". So are the list's order, and that the previews' list adds nothing to what was found.

On a page that's too short to scroll, the preview shows the effects as they are at 0, and every one is reported. What can be read there goes by the preview, though the exports apply no effects.

### Text and cut words

Lines are broken by the letter widths of Times and Helvetica. Those are known for most European languages, including Greek and Russian, and for the euro sign and thin spaces. Soft hyphens and invisible characters take no room. A letter with separate accents is as wide as the accented letter, or else as the plain one.

Widths are guessed for other scripts and symbols. An emoji counts as one character, however many parts it has, and is guessed at 1.1 times the text's size. A device may draw it wider, or as several pictures if it doesn't know that emoji. Text that's wider than it was measured may have the wrong number of lines, or run off the screen with no report.

A word is whatever lies between plain spaces or line breaks. So a line never breaks at a soft hyphen or a thin space, unless that's where a word is cut. A word that's too long for a line is cut with no hyphen, and is a problem beside any others that its block has.

A cut word isn't reported if it holds an emoji, or a letter of a script whose widths are guessed. That leaves Latin, Greek and Cyrillic, apart from the letters that Vietnamese and classical Greek add. A guessed symbol, such as ™, doesn't excuse a word.

It's proved that a text has "Word is cut" exactly when one of its words is broken into parts and is found to have known widths, and that the problem names the first such word.

It's only tested which words have known widths, that the parts are those that are drawn, and that a text has just one such problem on each screen. So is that neither a line nor a shortened title ever breaks inside an emoji, or between a letter and its accent.

### Other sizes, and when a story works

The **checked sizes** are the three previews' and the story's list, which has up to 24, with no repeats. It's proved that:

- A problem is listed under "Other sizes" exactly when it happens at a size that's on the list and that no preview has.
- An answer is never given for an earlier version of the story.
- A story is said to work exactly when its other sizes have been checked, and neither they nor the previews have a problem.
- When another size's problem is picked, the preview that's chosen to take that size is the nearest in width, or the first in a tie.

The rest is only tested. "Other sizes" waits for a pause, and says "Checking…" from any change until it has the answer. The Problems tab shows both counts, and Export adds them up. The timeline's flags and the warnings in Edit are about the previews alone.

### Marking a block "As intended"

A mark sets aside every problem of a block, its pin and its effects, including any that a later edit brings. They leave the lists, the counts, the flags, the red of an effect's bar and ranges, and the warnings in Edit. The Problems tab names the marked blocks, below the other sizes.

It's proved that:

- Exactly those problems are set aside, on every checked size.
- Marks change no layout, and no problem of an unmarked block. So text under a marked block is still reported, and taking a mark off gives the problems that there would have been without it.
- A marked block's effect that ends beyond the bottom is still reported, as a note, since SPEC.md says that every such effect is.

The rest is only tested:

- The note is gray, and is under the block's name, with each screen and distance. It isn't counted or flagged, and has no Fix.
- A story that works says how many blocks are marked, whether or not those have problems. If any are, it doesn't say that all of the text can be read, and only says that every effect finishes if there's no note.
- The switch changes only the mark, and the exports and the downloaded page ignore it.
- The mark is off for new blocks and in older stories. It's saved with the story, stays through edits and moves, and goes to a duplicate.

### Fix

Fix tries a few guesses, each of which adds space at the end or retimes one of the troubled block's own effects. So for two texts that collide, it may offer nothing. It first tries enough space for every size, and if that would harm something, it may add just what the previews need.

Fix is for a block or an effect, so both of its buttons do the same, and a problem "remains" wherever that still has any. It isn't offered for a marked block, or for a cut word alone. It can succeed while a word is still cut.

It's proved that:

- Fix goes by every problem but a cut word, which the next points leave out.
- It takes the first guess that does no harm and solves the problem on every checked size. Failing that, if a preview has the problem, it takes the first that does no harm and solves it on the previews, and knows exactly where it remains. It gives up only when no guess would do.
- A guess only adds space at the end, or moves one effect's start and end.
- On every checked size, a pin, text, picture or effect that had no problem still has none, marked or not. One that had a problem may get a worse one.
- Each picture that was found to be fully visible, and each effect that was found to play in sight, still is. An effect that Fix moves is found to play in sight on the sizes that it had to solve.
- On every checked size, each line that could be read still can, even if its text had a problem or is marked. No line is changed.

It's only tested that the guesses are any good, that they ignore marks, and that making one alters nothing else. So are finding those pictures and effects, and where a line lies within its block.

With 64 blocks, Fix takes about a quarter of a second. If all of them collide and 24 sizes are listed, it takes about 5 seconds.

### Exported ranges

The previews' ranges are exported as CSV, JSON or scroll-driven CSS. They're for this editor's layout, at the three sizes, so a page with other fonts, gaps or sizes has other ranges. On a page that's too short to scroll, the CSS applies no effects, which is better than freezing hidden text.

It's proved that:

- The table, the CSV and the JSON are made from one row for each pin and effect on each screen, with that preview's numbers.
- The CSS is made from one section for each screen, and a window of a preview's size falls in that size's section.

Writing the files is only tested, which includes the JSON's keyframes and every number in the CSS. So is that no two blocks or effects share an id, and that the previews, the CSS and the downloaded page agree on which block is on top.

### The downloaded page

It's proved only that the download is refused exactly when a photo is missing or isn't labeled as a picture. So a problem doesn't refuse it, and nor does a damaged photo. The page's script is a second copy of the rules, in JavaScript, which no proof covers. The rest is only tested:

- The page is one HTML file that fetches nothing. It shows what a preview of its window's size would, leaving out any scrollbar.
- It applies no effects where it's too short to scroll, and no pins or effects with reduced motion or with scripts off. With scripts off, or on paper, the browser breaks the lines.
- Its title is the first heading that has any words.
- On a phone, it's laid out for the window as it is with the address bar away. Some browsers, such as those inside apps, really resize the page as their bars slide. On a touch screen in those, a change of up to 120 px in height alone is taken for a bar, and moves no anchor. That's only been tried in Chromium's emulation.

### Keeping your work

None of this is proved.

- The story is kept in the browser, and the Story menu saves it to a file with its pictures. A stored or opened story's ids, limits, sizes and keyframes are checked as it's read.
- There's one story for all tabs. A change in another tab clears this tab's Undo.
- Replacing a story by an empty one, the sample or a file asks first, even if the work is in another tab or couldn't be stored. It doesn't ask if the open story has no blocks, is the untouched sample or equals the new one. Only that tab's Undo then has the old story.
- A sample with another screen size, another list of sizes or a marked block counts as touched. An empty story keeps the screens' sizes and the list, and the sample or a file brings its own.
- If a change can't be stored, the page says so, and the browser asks before leaving.
- If the stored story can't be read, the page shows the sample, and the next change sets the old text aside in storage as `story.unread`.
- Your photos stay in the browser's storage after their blocks are deleted.
- While a dialog is open, notices stay in a strip below it, with the newest first. Scroll the strip for the rest.

## Limits

- Undo holds 200 steps, and a reload clears it. So a replaced story can be lost even before a reload.
- A missing or damaged photo isn't listed as a problem, and opening a good file doesn't replace a damaged one.
- Photos are shrunk to 1,400 pixels on their longest side, and don't stay animated.
- Typing "1,366 x 768" as a size adds 366 × 768. Typing a number that's too large leaves its first digits.
- Another program's JSON can open as an empty story, if it has a "story" object.
- Zoomed far out, the downloaded page can miss a hard cut at its very bottom.
- In the downloaded page, the browser's Find doesn't match a phrase that runs over the end of a line.
- Picking another size's problem drops the preview's old size, unless that's on the list.
- Text over a picture counts as readable, however dark the picture is.
- Lines run from the left in every script.
- The CSV has no byte-order mark.
- Delete works behind an open menu.

## The code

site/src/rules has the rules and their claims, with no vars or views. Read it in this order:

1. story.stet describes a story, and layout.stet lays it out on one screen.
2. visibility.stet says what a reader can see. Its opening comment explains the terms, and names the files that share the job.
3. findings.stet finds a page's problems, and marks.stet sets some aside. checks.stet gathers them in a `Check` for each screen, and verdict.stet says whether the story works.
4. fixes.stet is Fix. It takes changes from guesses.stet, tries them in trials.stet, and is held to promises.stet.

site/src/state has the open story, the selection, the playhead and the check of other sizes, which runs in a worker. site/src/views has the views, each beside its styles and page tests. site/src/publishing writes the downloaded page. Its layout.html and style.html repeat rules and numbers from site/src/rules, so change them together.

The tests share the stories in rules/fixtures.tests and the page's steps in driving.tests. These scripts in site/test drive the built page in Chromium, and the other files there are their kit:

- exported_css.mjs plays four stories' CSS at all three sizes, and compares the page's length and every block with the previews. It also checks that no block's letters are cut off above or below.
- published_page.mjs opens thirteen stories' pages from disk, eight of them random. Going down and coming up, it compares the length, the lines and every block's place, opacity and wipe with the previews, and checks that no line breaks inside a character. Set STORIES for more random ones.
- reading.mjs tries the downloaded page with resizing, scrollbars, address bars, reduced motion, scripts off, copying text and what a screen reader is told.
- layers.mjs checks which block is on top, for every mix of pins and effects on two blocks that overlap.
- photo_speed.mjs times the wheel, drags, the ruler and Play with 20 and 40 large photos. None may keep the page busy for more than twice as long as with drawings, or than two frames.
- ctrl_wheel.mjs checks that Ctrl with the wheel is left to the browser's zoom.

The page uses Stet's look, sortable, panes, data_table, code_view, undo, uploads, icons, dialog, toasts, tabs, menus, tooltips, shortcuts and combobox's MultiSelect. Two parts that might fit were left:

- extra/zoomable scales a picture both ways and pans by dragging, where the timeline stretches one way and its drags move keyframes.
- range_slider has two thumbs and fixed limits, where an effect has any number of keyframes and may run past the page.
