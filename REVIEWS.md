# Reviews

## 2027-01-08, at a951f66

All of this was tried on the built page in Chromium.

- **SPEC.md's three rules,** on 15 random stories. All three held.
- **Reports, Fix and marks,** on 30 more. Reports of faded or cut-off text agreed with what the phone drew. None of 33 fixes troubled anything, and Undo took each back. A mark changed no other block's problems and no export.
- **The CSS,** on 25 random stories and on hard cuts at the page's top and bottom. It differed from the previews only by rounding.
- **The downloaded page,** with odd text, a rotated photo, and zooms from 33% to 125%.
- **Saved work:** files that were cut short, broken or opened twice, a damaged stored story, and two tabs.
- **Editing:** typing numbers and sizes, dragging, reordering and deleting an anchor's block, and shortcuts in dialogs.
- **Size:** 200 blocks, a paragraph of 97,000 letters, and a pin of 20,000 vh. No keystroke or Fix took a second.

### Bugs, worst first

1. **A line can break inside an emoji, so the reader gets other symbols.**
   - Input: the headings `🇫🇷🇩🇪🇮🇹`, `👏🏽👏🏽👏🏽` and `Our family 👨‍👩‍👧‍👦`, then 100 vh of space. Look at Phone, or open the downloaded page 375 px wide.
   - Right: each emoji is drawn whole, as on Desktop. The three flags take 202 px of the phone's 327. README.md allows a guessed width to give the wrong number of lines, but not other characters.
   - Seen: Italy's flag becomes a blue "I", with a "T" on the next line. The third clap turns yellow, above a brown square. The family becomes three people, with a boy on the next line. The editor says that it works and that "all of the text can be read".
2. **A replaced story is lost sooner than the page promises.**
   - Input: with a story of your own, pick "Load the sample" and Replace. Make 200 changes, such as switching "As intended", and then Undo as far as it goes.
   - Right: the old story comes back, or the question gives the limit. It says "Undo can bring it back until you reload or leave", and README.md also says "until a reload".
   - Seen: Undo stops at the sample after 200 steps, and the old story is gone.
3. **A size with a thousands comma is added as a different size.**
   - Input: under "Edit sizes", type `1,366 x 768` and press Enter. The editor writes its own scroll positions with such commas.
   - Right: 1366 × 768 is added, or nothing is.
   - Seen: 366 × 768 is added and checked. A message about “1” shows during the typing, and Enter clears it. Pasting adds the same wrong size, but keeps the message.
4. **Another program's JSON opens as an empty story.**
   - Input: open a file that holds `{"story":{"title":"Home","content":{"body":[]}}}`.
   - Right: "That isn't a story that was saved from this page", and no change, as for other such files.
   - Seen: the open story is replaced by an empty one, after the usual question if it had been worked on. Undo brings it back.
5. **Zoomed far out, the downloaded page can miss a hard cut at its bottom.**
   - Input: 100 vh of space, then the heading "The end", marked as intended. It goes from opacity 0 to 100, starting at "Page is at its bottom" and ending after 0 px. Open its page at 33% zoom in a window of 485 × 735, and press End.
   - Right: the heading appears, as at the bottom of every preview.
   - Seen: the page stops at 453 of its 454 px, and the heading never appears. That happened in 1 of 24 windows at 33%, and in 3 of 24 at 62.5%, which is the scale of 50% on a 125% display. It never did at the browser's own steps from 50% to 125%.

### For the owner to decide

Each of these may be deliberate, and could hurt a user.

1. **Should a word that's cut in two be reported?** On Phone, the headings "Congratulations" and "Behind-the-scenes" become "Congratulation / s" and "Behind-the-sce / nes", with no hyphen. The story is said to work. "Événements" fits, but is cut too if its accents are separate characters, as in some pasted text.
2. **Is "all of the text can be read" too strong?** It's said of a heading that's fully visible at just one pixel of scrolling, and of a paragraph that's always scaled to 10%, whose letters are 2 px tall on Phone.
3. **Should text in other scripts get a warning?** README.md says that their widths are guessed. The Vietnamese capitals `ỘỔỖỒỐỘỔỖỒ` make a heading 383 px wide on the 375 px phone, and the story is said to work.
4. **Should picking another size's problem keep the size that it replaces?** With Tablet at 1024 × 600, which isn't on the list, picking a problem at 844 × 390 gives Tablet that size. Then 1024 × 600 is no longer checked or exported, and its problem leaves the list. Only Undo brings it back.
5. **Should a number that's too large leave its first digits behind?** Typing 5120 as a preview's width makes it 512 wide, and an offset of 25000 becomes 2500. No message gives the limit.
6. **Should a damaged photo refuse the page?** A story's file whose photo is `data:image/png;base64,AAAA` opens, and its page is downloaded with no warning.

## 2027-01-08, a second look, at af9cafa

This looked where the review above didn't, on the built page in Chromium. The code hasn't changed since, so that review's bugs and questions are still open.

- **Fix,** on text that already had a problem, which README.md names as a gap.
- **Which block is on top** in the CSS, and **screenshots** of the downloaded page against Phone and Desktop, on 12 stories. Those differed only by a slight shift of enlarged text.
- **Photos:** tiny, huge, tall, animated, cut short and missing, and up to 40 in a story, through a file, a reload and a second tab.
- **Storage:** when it was full, the page said so and asked before leaving. A photo and an edit outlasted a killed browser.
- **Editing:** typing through an input method, control characters, a drag with a field in focus, and undoing the deletion of an anchor's block. Nothing was lost.
- **The rest:** European punctuation, formulas in the CSV, opening an export as a story, and reloading and rotating the downloaded page.

### Bugs, worst first

1. **Fix can make most of a long paragraph vanish, and call that a success.**
   - Input: in an empty story, add a paragraph of 60 lines, "Line 1" to "Line 60". Give it "Fade away", and set its start's event to "Bottom reaches a line". Add the heading "The end" with "Fade up", and set both of its events to "Page is at its bottom", with a start offset of -100 px. Press Fix on "Fade away".
   - Right: every line can still be read, or nothing changes. README.md's rule is "Fix hides nothing that a reader saw", and the last ticket calls a long paragraph that's read by scrolling her design.
   - Seen: before Fix, each of the 60 lines can be read on all three previews. After it, the paragraph is gone for good at 167 px on Phone. Lines 27 to 60 are never drawn there, nor 36 to 60 on Tablet or 23 to 60 on Desktop. The notice is a success: "“Fade away” now plays in the page's first quarter of a screen." The count falls from 6 + 18 to 3 + 9, all for being too tall, as before. Mark the paragraph for that, and the story is said to work.
2. **With the exported CSS, a picture hides text that the previews draw over it.**
   - Input: 100 vh of space, a wide picture, the heading "Hello", and 100 vh of space. The picture has an effect that starts when its top reaches the bottom of the screen, lasts for 25 vh, and goes from Down 0% to 25%. Use the CSS as its comment says, on the grid that site/test/exported_css.mjs uses, at 375 × 667.
   - Right: the heading is on top, as in the previews and the downloaded page. README.md says that "a block is drawn over those above it". The editor says that the story works, and that the heading is fully visible from 406 to 1,018 px.
   - Seen: the picture covers the whole heading. It was on top at none of the 122 positions tried where it's on screen, and at all of them in the downloaded page.
3. **With a photo essay's worth of photos, the previews scroll at about three frames a second.**
   - Input: a heading and 20 pictures with no effects. Give each a photo of 1,400 × 933 by "Use your own", which is about 240 KB as it's stored. Turn the wheel over a preview, or press Play.
   - Right: it scrolls about as it does with 20 of the page's own drawings, at 48 ms a notch here. The downloaded page, with the same photos, keeps to 60 frames a second.
   - Seen: a notch takes 115 ms with 5 photos, 200 ms with 10, and 320 to 410 ms with 20. A profile puts the time in the page's script, and not in drawing. In 5 seconds, Play draws 14 frames and covers 420 px, where 1,500 are due. With 40 very grainy photos of 1 MB, 20 notches took a minute.
4. **A good copy of a story can't bring back a photo once a damaged copy has been opened.**
   - Input: save a story with a photo. In a copy of the file, change the photo to `data:image/png;base64,AAAA` or to nothing. In a browser that hasn't had the story, open the damaged copy, and then the good one.
   - Right: the photo is back, since the file that was just opened has it. It does come back if the first file left it out altogether.
   - Seen: the picture stays blank, even after a reload, with no warning. "Save to a file" then writes the damaged photo, so saving over the good file would lose it.
5. **A heading that fits is cut in two if it has a euro sign, a French thin space or soft hyphens.**
   - Input: the headings `€125,000,000`, `Félicitations !` with U+202F as its space, and `Verbindungen` with a soft hyphen between its syllables. Add 100 vh of space, and look at Phone or the downloaded page at 375 px.
   - Right: one line each, since they're 297, 292 and 309 px wide, in a column of 327. `$125,000,000` gets one. README.md says that widths are known for most European languages, and only guessed for other scripts.
   - Seen: "€125,000,00 / 0", which reads as another sum, "Félicitations / !" and "Verbindung / en". The story is said to work.

### For the owner to decide

1. **Should a missing photo be a problem?** Open a file without its photo, or reload after storage was too full for one. The previews show a gray box, the story is said to work, and nothing says why until it's saved to a file or its page is refused.
2. **Should text over a picture be reported?** Text has one dark color for each style. A paragraph over the dark rock of "Storm" loses several words, and "all of the text can be read".
3. **Is 1,400 px on the longest side enough for the downloaded page?** A screenshot of 1,440 × 9,000 is kept 224 px wide, and "Full screen" stretches that to 1,440. An animated GIF becomes a still. Neither gets a word.
4. **Should the CSV start with a byte-order mark?** It has none, and the sample's has “ and … in it. `stet doc csv.Writer.for_people` says that Excel shows those wrongly without one. I had no Excel to try.
5. **Should Hebrew and Arabic run from the right?** A line runs from the left, so in `אני אוהב iPhone מאוד.` the first two words are drawn at the left end, where a reader comes to them last.
6. **Should Delete work behind an open menu?** With "Add block" or "Story" open, it deletes the selected block. Undo brings it back.
