// Marking a block as intended, as it shows across the editor.
import test_tabs { BrowserTab, becomes_true, css, open_tab, role }
import ../driving {
  cards, counts, open_file, open_problems, open_story, select_row, signed_rows, switch_mark,
}
import ../rules/fixtures {
  between_spaces, fade, heading, large, pinned_story, small, space_in_vh, text_block,
}
import ../rules/look { Pose }
import ../rules/presets { reaching }
import ../rules/screens { Screens, px, vh }
import ../rules/story { Block, Effect, Pin, Story }
import ../rules/track { Track }

with test_tabs

fn lines(count: Size) -> Text { "Line\n".repeat(count) }

const long = text_block(3, :paragraph, lines(24))
const long_title = "Line Line Line Line Line Line Li…"

fn expect_to_work(tab: BrowserTab, note: Str) {
  open_problems(tab)
  expect counts(tab) == (0, 0) and cards(tab).is_empty()
  expect tab.texts(css(".verdict")) == ["Works", "Works", "Works"]
  expect tab.texts(css(".all-clear strong, .all-clear p"))
    == ["It works on all three screens and 9 other sizes", note]
}

const one_marked = "Every effect finishes. 1 block is marked as intended."

test "a marked paragraph may be too tall, through Undo, Redo and a reload" {
  set_time_limit(120s)
  tab = open_story(between_spaces([long]))
  expect counts(tab) == (2, 3) and tab.texts(css(".problem strong")) == ["Phone", "Desktop"]
  expect tab.texts(css(".size-problem strong")) == ["320 × 568", "844 × 390", "1280 × 720"]
  select_row(tab, 3)
  expect tab.count(css(".warnings .problem")) == 2 and tab.count(css(".flag")) == 1

  tab.click("As intended")
  expect tab.count(css(".warnings, .flag")) == 0 and signed_rows(tab) == [long_title]
  expect_to_work(tab, one_marked)
  tab.click("Export")
  expect tab.is_visible("Scroll ranges") and tab.count(css("dialog header .badge")) == 0
  tab.press("escape")

  tab.click("Undo")
  expect counts(tab) == (2, 3) and tab.is_disabled("Undo")
  tab.click("Redo")
  tab.reload()
  expect_to_work(tab, one_marked)
}

test "a marked block's new problems are set aside too, until the mark comes off" {
  set_time_limit(120s)
  tab = open_story(between_spaces([long]))
  switch_mark(tab, 3)
  tab.type("Text", lines(30))
  expect tab.is_checked("As intended")
  expect_to_work(tab, one_marked)

  switch_mark(tab, 3)
  open_problems(tab)
  expect counts(tab) == (3, 6)
  expect tab.texts(css(".problem"))[0]
    == "Phone Never fully visible: it's 233 px taller than the screen."
}

test "a duplicate is marked too, and is picked from the Problems tab" {
  set_time_limit(120s)
  tab = open_story(between_spaces([long]))
  switch_mark(tab, 3)
  tab.click("Duplicate block")
  expect_to_work(tab, "Every effect finishes. 2 blocks are marked as intended.")
  expect tab.texts(css(".marked-block")) == [long_title, long_title]

  // The original is selected, so that it's the pick that opens its duplicate.
  select_row(tab, 3)
  open_problems(tab)
  _ = counts(tab)
  tab.click(css(".marked li:nth-child(2) button"))
  tab.click("As intended")
  open_problems(tab)
  expect counts(tab) == (2, 3) and cards(tab) == [long_title, long_title]
  expect tab.count(css(".flag")) == 1 and tab.count(css("#row-10 .flag, #row-3 .intended")) == 2
}

test "the marked blocks are named in the story's order, while other blocks have problems" {
  blocks: List<Block> = [heading(5, "First"), long, heading(2, "Last")]
  tab = open_story(between_spaces(blocks))
  expect tab.count(css(".marked")) == 0
  for id in [2, 9, 5] { switch_mark(tab, id) }
  open_problems(tab)
  expect counts(tab) == (2, 3)
    and tab.texts(css(".marked .marked-block")) == ["First", "Last", "Space"]
  tab.click(css(".marked-block", text: "Last"))
  expect tab.value("Text") == "Last" and tab.is_checked("As intended")
}

test "the keys alone pick a marked block, take its mark off and undo that" {
  tab = open_story(between_spaces([Block { ..long, is_intended: true }]))
  tab.press_in(css(".marked-block"), "enter")
  expect tab.is_focused("As intended")
  tab.press("space")
  expect signed_rows(tab).is_empty() and tab.count(css(".warnings .problem")) == 2
  tab.press("ctrl+z")
  expect tab.is_checked("As intended") and tab.count(css(".warnings .problem")) == 0
}

test "a marked block's effects are set aside, and no other block's problems are" {
  set_time_limit(120s)
  cut = Block {
    ..heading(2, "Cut"),
    effects: [fade(7, reaching(:middle_reaches, 50), :after(px(0)))],
  }

  tab = open_story(between_spaces([cut, long]))
  select_row(tab, 7)
  expect tab.count(css(".ranges .troubled")) == 3 and tab.count(css(".warnings .problem")) == 3
  expect tab.count(css("#row-7 .flag, #row-7 .troubled")) == 2
  open_problems(tab)
  expect counts(tab) == (5, 12)

  switch_mark(tab, 2)
  select_row(tab, 7)
  expect tab.count(css(".ranges .troubled, .warnings, #row-7 .flag, #row-7 .troubled")) == 0
  open_problems(tab)
  expect counts(tab) == (2, 3) and cards(tab) == [long_title, long_title]
  switch_mark(tab, 3)
  expect_to_work(tab, "Every effect finishes. 2 blocks are marked as intended.")

  switch_mark(tab, 2)
  open_problems(tab)
  expect counts(tab) == (3, 9) and cards(tab) == ["Fade · Cut", "Fade · Cut"]
  expect tab.count(css(".problem", showing: "Jumps")) == 3
  expect tab.texts(css(".size-report p")) == ["Jumps: its end doesn't come after its start."]
}

test "text under a marked heading is still said to overlap it" {
  set_time_limit(120s)
  raised = Effect {
    ..fade(7, reaching(:top_reaches, 100), :after(vh(25))),
    track: Track(Pose { y: -15 }, Pose { y: -15 }),
  }

  over = Block { ..heading(3, "Over"), effects: [raised] }
  tab = open_story(between_spaces([heading(2, "Under"), over]))
  expect counts(tab) == (6, 16)
  switch_mark(tab, 3)
  open_problems(tab)
  expect counts(tab) == (3, 8) and cards(tab) == ["Under", "Under"]
  expect tab.texts(css(".problem span, .size-report p"))
    == List.filled(4, "Never fully visible: it overlaps other text.")
}

test "a block that's marked in another tab is set aside here, and stays marked through an edit" {
  set_time_limit(120s)
  tab = open_story(between_spaces([long]))
  select_row(tab, 3)
  switch_mark(open_tab("/"), 3)
  expect becomes_true(5s, () => tab.is_checked("As intended"))
  tab.type("Text", lines(30))
  expect_to_work(tab, one_marked)
}

test "a marked block's effect that can't finish is still reported, for just the screens where it can't" {
  set_time_limit(120s)
  (phone, place, before) = each((small, "Phone", (1, 0)), (large, "375 × 600", (0, 1)))
  screens = Screens { phone, tablet: large, desktop: large }
  tab = open_story(Story { ..pinned_story(), screens, sizes: [small, large] })
  expect counts(tab) == before
  switch_mark(tab, 1)
  open_problems(tab)
  expect counts(tab) == before and tab.count(css(".overruns")) == 0

  switch_mark(tab, 2)
  open_problems(tab)
  expect counts(tab) == (0, 0) and cards(tab).is_empty() and tab.count(css(".flag")) == 0
  expect tab.texts(css(".all-clear p")) == ["2 blocks are marked as intended."]
  expect tab.texts(css(".marked li:nth-child(2) .overruns"))
    == ["“Fade” can't finish. It ends past the bottom on {place} by 88 px."]
}

test "a note names the previews and then the other sizes, and goes once there's room" {
  set_time_limit(120s)
  tab = open_tab("/")
  switch_mark(tab, 8)
  open_problems(tab)
  expect counts(tab) == (2, 9)
  places = [
    "Phone by 24 px", "Tablet by 47 px", "320 × 568 by 12 px", "360 × 800 by 40 px",
    "390 × 844 by 45 px", "430 × 932 by 54 px", "820 × 1180 by 63 px", "1920 × 1080 by 18 px",
    "2560 × 1440 by 61 px",
  ]
  expect tab.texts(css(".overruns"))
    == ["“Last call” can't finish. It ends past the bottom on {places.join(", ")}."]

  tab.click("Fix Come and go · Then, morning")
  expect tab.has_text(css(".toast"), "Added 27 vh of space at the end.")
  expect counts(tab) == (1, 4) and tab.count(css(".overruns")) == 0
}

test "a marked block's stuck pin is set aside" {
  last = Block { ..heading(2, "Last"), pin: Pin { distance: px(900) } }
  tab = open_story(Story { blocks: [space_in_vh(1, 200), last] })
  expect tab.count(css(".problem", showing: "Stays pinned")) == 3
  switch_mark(tab, 2)
  expect_to_work(tab, one_marked)
}

test "only a story with no marks is said to have text that can all be read" {
  tab = open_story(between_spaces([heading(2, "Fine")]))
  expect_to_work(tab, "Every effect finishes, and all of the text can be read.")
  switch_mark(tab, 2)
  expect_to_work(tab, one_marked)
}

fn every_export(tab: BrowserTab) -> List<Text> {
  earlier = tab.downloads().size
  tab.click("Export")
  for (format, file) in [("Table", "CSV"), ("JSON", "JSON"), ("CSS", "CSS"), ("Page", "page")] {
    tab.click(role(:tab, format))
    tab.click("Download {file}")
  }

  tab.press("escape")
  tab.downloads()[earlier..].map(file => file.text())
}

test "the sample's marked quote changes no export, counts as work, and goes in its file" {
  set_time_limit(120s)
  tab = open_tab("/")
  expect counts(tab) == (6, 23)
  before = every_export(tab)
  switch_mark(tab, 5)
  open_problems(tab)
  expect counts(tab) == (5, 19)
  expect before.size == 4 and every_export(tab) == before

  for control in ["Story", "Start an empty story"] { tab.click(control) }
  expect tab.is_visible("Replace this story?")
  tab.click("Cancel")
  tab.click(css(".report:first-child header button"))
  expect tab.has_text(css(".toast"), "Added 27 vh of space at the end.")
  expect_to_work(tab, one_marked)
  for control in ["Story", "Save to a file"] { tab.click(control) }

  other = open_tab("/", browser: "laptop")
  open_file(other, tab.downloads()[8].body)
  expect becomes_true(5s, () => signed_rows(other) == ["“The night of the great storm, t…"])
  expect_to_work(other, one_marked)
  switch_mark(other, 5)
  open_problems(other)
  expect counts(other) == (1, 4)
}
