# Reviews

## 2027-01-08, at a951f66

All of this was tried on the built page in Chromium.

- **SPEC.md's three rules,** on 15 random stories. All three held.
- **Reports, Fix and marks,** on 30 more. Reports of faded or cut-off text agreed with what the phone drew. None of 33 fixes troubled anything, and Undo took each back. A mark changed no other block's problems and no export.
- **The CSS,** on 25 random stories and on hard cuts at the page's top and bottom. It differed from the previews only by rounding.
- **The downloaded page,** with odd text, a rotated photo, and zooms from 33% to 125%.
- **Saved work:** files that were cut short, broken or opened twice, a damaged stored story, and two tabs.
- **Editing:** typing numbers and sizes, dragging, reordering and deleting an anchor's block, and shortcuts in dialogs.
- **Size:** 200 blocks, a paragraph of 97,000 letters, and a pin of 20,000 vh. No keystroke or Fix took a second.

### Bugs, worst first

1. **A line can break inside an emoji, so the reader gets other symbols.**
   - Input: the headings `🇫🇷🇩🇪🇮🇹`, `👏🏽👏🏽👏🏽` and `Our family 👨‍👩‍👧‍👦`, then 100 vh of space. Look at Phone, or open the downloaded page 375 px wide.
   - Right: each emoji is drawn whole, as on Desktop. The three flags take 202 px of the phone's 327. README.md allows a guessed width to give the wrong number of lines, but not other characters.
   - Seen: Italy's flag becomes a blue "I", with a "T" on the next line. The third clap turns yellow, above a brown square. The family becomes three people, with a boy on the next line. The editor says that it works and that "all of the text can be read".
2. **A replaced story is lost sooner than the page promises.**
   - Input: with a story of your own, pick "Load the sample" and Replace. Make 200 changes, such as switching "As intended", and then Undo as far as it goes.
   - Right: the old story comes back, or the question gives the limit. It says "Undo can bring it back until you reload or leave", and README.md also says "until a reload".
   - Seen: Undo stops at the sample after 200 steps, and the old story is gone.
3. **A size with a thousands comma is added as a different size.**
   - Input: under "Edit sizes", type `1,366 x 768` and press Enter. The editor writes its own scroll positions with such commas.
   - Right: 1366 × 768 is added, or nothing is.
   - Seen: 366 × 768 is added and checked. A message about “1” shows during the typing, and Enter clears it. Pasting adds the same wrong size, but keeps the message.
4. **Another program's JSON opens as an empty story.**
   - Input: open a file that holds `{"story":{"title":"Home","content":{"body":[]}}}`.
   - Right: "That isn't a story that was saved from this page", and no change, as for other such files.
   - Seen: the open story is replaced by an empty one, after the usual question if it had been worked on. Undo brings it back.
5. **Zoomed far out, the downloaded page can miss a hard cut at its bottom.**
   - Input: 100 vh of space, then the heading "The end", marked as intended. It goes from opacity 0 to 100, starting at "Page is at its bottom" and ending after 0 px. Open its page at 33% zoom in a window of 485 × 735, and press End.
   - Right: the heading appears, as at the bottom of every preview.
   - Seen: the page stops at 453 of its 454 px, and the heading never appears. That happened in 1 of 24 windows at 33%, and in 3 of 24 at 62.5%, which is the scale of 50% on a 125% display. It never did at the browser's own steps from 50% to 125%.

### For the owner to decide

Each of these may be deliberate, and could hurt a user.

1. **Should a word that's cut in two be reported?** On Phone, the headings "Congratulations" and "Behind-the-scenes" become "Congratulation / s" and "Behind-the-sce / nes", with no hyphen. The story is said to work. "Événements" fits, but is cut too if its accents are separate characters, as in some pasted text.
2. **Is "all of the text can be read" too strong?** It's said of a heading that's fully visible at just one pixel of scrolling, and of a paragraph that's always scaled to 10%, whose letters are 2 px tall on Phone.
3. **Should text in other scripts get a warning?** README.md says that their widths are guessed. The Vietnamese capitals `ỘỔỖỒỐỘỔỖỒ` make a heading 383 px wide on the 375 px phone, and the story is said to work.
4. **Should picking another size's problem keep the size that it replaces?** With Tablet at 1024 × 600, which isn't on the list, picking a problem at 844 × 390 gives Tablet that size. Then 1024 × 600 is no longer checked or exported, and its problem leaves the list. Only Undo brings it back.
5. **Should a number that's too large leave its first digits behind?** Typing 5120 as a preview's width makes it 512 wide, and an offset of 25000 becomes 2500. No message gives the limit.
6. **Should a damaged photo refuse the page?** A story's file whose photo is `data:image/png;base64,AAAA` opens, and its page is downloaded with no warning.
