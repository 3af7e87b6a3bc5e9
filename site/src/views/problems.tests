import test_tabs { BrowserTab, css, open_tab, role }
import ../driving {
  bar, bottoms, counts, fix_first, is_said_to_work, open_problems, open_story, other_count,
  other_problems, select_row, positions, scrolls,
}
import ../rules/fixtures {
  between_spaces, fade, from_the_top, heading, holding, large, long_read, paragraph, picture,
  pinned_story, small, space, space_in_vh, text_block,
}
import ../rules/look { Pose, Shift }
import ../rules/screens { Amount, Screens, px }
import ../rules/story { Anchor, Block, Effect, Pin, Story }

with test_tabs

// The last effect needs 12% of the screen below its block. That's 80 pixels on the phone, which has
// 56, and 123 on the tablet, which has 76.
const on_phone = "Phone Can't finish: it ends 24 px past the bottom."
const on_tablet = "Tablet Can't finish: it ends 47 px past the bottom."

test "an effect that can't finish is reported for each screen where it can't" {
  tab = open_tab("/")
  expect tab.texts(css(".verdict")) == ["3 problems", "3 problems", "Works"]
  expect tab.texts(css("aside .badge")) == ["6"]
  expect tab.texts(css(".report h2")) == [
    "“The night of the great storm, t…",
    "Come and go · Then, morning",
    "Last call · Climb the steps yourself. Open M…",
    "Climb the steps yourself. Open M…",
  ]
  expect tab.texts(css(".report:nth-child(3) .problem")) == [on_phone, on_tablet]
  expect tab.texts(css(".report:nth-child(1) .problem"))
    == ["Phone Never fully visible: it's faded or wiped whenever it's all on screen."]
}

test "picking a problem shows it on its screen" {
  tab = open_tab("/")
  tab.click(css(".problem", text: on_tablet))
  expect positions(tab)[1] == "4,124 / 4,124"
  expect bar(tab, 8, ".bar").ends_with("to 4,171 px")
  expect tab.texts(css(".track.selected .name")) == ["Last call"]
}

test "two fixes make the sample work everywhere" {
  tab = open_tab("/")
  tab.double_click(css(".report:first-child header button"))
  expect tab.texts(css(".verdict")) == ["2 problems", "3 problems", "Works"]
  tab.click("Fix Come and go · Then, morning")
  expect tab.texts(css(".verdict")) == ["Works", "Works", "Works"]
  expect is_said_to_work(tab) and tab.is_visible("It works on all three screens and 9 other sizes")
  tab.click("Undo")
  expect tab.texts(css("aside .badge")) == ["5"]
}

test "a problem on the desktop alone is listed, counted and fixed" {
  tab = open_story(Story {
    ..pinned_story(),
    sizes: [],
    screens: Screens { phone: large, tablet: large, desktop: small },
  })

  expect tab.texts(css(".problem")) == ["Desktop Can't finish: it ends 88 px past the bottom."]
  expect tab.texts(css(".verdict")) == ["Works", "Works", "1 problem"]
  expect tab.texts(css("aside .badge.danger")) == ["1"]
  tab.click("Fix Fade · Space")
  expect tab.has_text(css(".toast"), "Added 15 vh of space at the end.")
  expect tab.texts(css("aside .badge:not(.danger)")) == ["0"]
}

test "a block's two problems and its effects' are each listed for every screen" {
  tall = Block {
    ..paragraph(1, 40),
    effects: [fade(8, Anchor { event: :page_top, offset: px(-9) }, :after(px(9)))],
  }

  last = Block {
    ..paragraph(2, 1),
    pin: Pin { edge: :top, distance: px(10) },
    effects: [fade(9, Anchor { event: :page_bottom }, :after(px(5)))],
  }

  tab = open_story(Story { blocks: [tall, last] })
  kinds = ["Never plays", "Never fully visible", "Can't finish"]
  devices = ["Phone", "Tablet", "Desktop"]
  expect tab.texts(css(".problem")).map(line => "{line.cut(':').0}")
    == kinds.flat_map(kind => devices.map(device => "{device} {kind}"))
      + devices.flat_map(device => ["{device} Never fully visible", "{device} Stays pinned"])
}

test "picking a stuck pin scrolls to the bottom" {
  last = Block { ..space(2, 100), pin: Pin { distance: px(900) } }
  tab = open_story(Story { blocks: [space(1, 2000), last] })
  tab.click(css(".problem", showing: "Desktop"))
  expect scrolls(tab) == bottoms(tab)
}

test "when nothing fixes a problem, Fix says so and changes nothing" {
  tab = open_story(Story { blocks: [paragraph(1, 40)] })
  tab.click(css(".report header button"))
  expect tab.has_text(css(".toast"), "No small change solves this")
  expect tab.is_disabled("Undo") and tab.value("Style") == "paragraph"
}

const all_devices = ["Phone", "Tablet", "Desktop"]

fn two_headings(down: Shift) -> Story {
  second = Block { ..heading(3, "Second"), effects: [holding(8, Pose { y: down })] }
  Story { ..between_spaces([heading(2, "First"), second]), sizes: [] }
}

const collisions: List<(Shift, List<Text>)> = [
  (-10, ["Phone", "Tablet"]),
  (-8, ["Tablet"]),
  (-7, []),
]

test "headings that collide are both reported, and have no bar, on just those screens" {
  (down, devices) = collisions[each(0..collisions.size)]
  tab = open_story(two_headings(down))
  lines = devices.map(device => "{device} Never fully visible: it overlaps other text.")
  expect tab.texts(css(".problem")) == lines + lines
  expect tab.texts(css(".report h2")).is_empty() == is_said_to_work(tab)
  if not devices.is_empty() { expect tab.texts(css(".report h2")) == ["First", "Second"] }

  for device in all_devices {
    tab.click(role(:tab, device))
    for block in [2, 3] {
      bars = tab.count(css("[data-rows='{block}'] .bar-visible"))
      expect bars == if devices.has(device) { 0 } else { 1 }
    }
  }
}

test "text that's under a picture and overlaps other text is said to be under the picture" {
  tab = open_story(between_spaces([
    heading(2, "Under"),
    Block { ..heading(3, "Over"), effects: [holding(7, Pose { y: -15 })] },
    Block { ..picture(4), effects: [holding(8, Pose { y: -30 })] },
  ]))

  covered = "Never fully visible: a picture is drawn over it."
  expect counts(tab) == (6, 16) and tab.texts(css(".report h2")) == ["Under", "Over"]
  expect tab.texts(css(".report:nth-child(1) .problem")) == [
    "Phone {covered}",
    "Tablet {covered}",
    "Desktop Never fully visible: it overlaps other text.",
  ]
  expect tab.texts(css(".report:nth-child(2) .problem"))
    == all_devices.map(device => "{device} {covered}")
}

const plays_unseen = "Plays unseen: its block is out of sight the whole time."

fn far_down(later: Block) -> Story {
  Story { blocks: [heading(1, "Title"), space_in_vh(2, 200), later, space_in_vh(4, 100)] }
}

fn early_reveal(length: Amount) -> Story {
  effects: List<Effect> = [from_the_top(9, Pose { opacity: 0 }, Pose {}, :after(px(length)))]
  far_down(Block { ..heading(3, "Later"), effects })
}

const reveals: List<(Amount, List<Text>)> = [
  (890, ["Phone", "Tablet", "Desktop"]),
  (891, ["Tablet", "Desktop"]),
  (1333, ["Tablet", "Desktop"]),
  (1334, ["Desktop"]),
  (1362, ["Desktop"]),
  (1363, []),
]

test "a reveal that's over before its block arrives is reported on just those screens" {
  set_time_limit(120s)
  (length, devices) = reveals[each(0..reveals.size)]
  tab = open_story(early_reveal(length))
  expect tab.texts(css(".problem")) == devices.map(device => "{device} {plays_unseen}")
}

test "an unseen effect is counted, picked and fixed" {
  tab = open_story(early_reveal(890))
  expect tab.texts(css(".verdict")) == ["1 problem", "1 problem", "1 problem"]
  expect tab.texts(css("aside .badge")) == ["3"]
  tab.click(css(".problem", showing: "Tablet"))
  expect scrolls(tab)[1] == 445 and tab.texts(css(".track.selected .name")) == ["Fade"]
  tab.click("Fix Fade · Later")
  expect is_said_to_work(tab)
}

test "a picture that has vanished before it arrives is reported, picked and fixed" {
  effects: List<Effect> = [from_the_top(9, Pose {}, Pose { opacity: 0 }, :after(px(1000)))]
  tab = open_story(far_down(Block { ..picture(3, name: "Dawn"), effects }))
  expect tab.texts(css(".problem")) == [
    "Tablet {plays_unseen}",
    "Desktop {plays_unseen}",
    "Tablet Never seen: it's always hidden or off screen.",
    "Desktop Never seen: it's always hidden or off screen.",
  ]
  expect tab.texts(css(".verdict")) == ["Works", "2 problems", "2 problems"]
  tab.click(css(".report:last-child .problem", showing: "Desktop"))
  expect tab.texts(css(".track.selected .name")) == ["Dawn"]
  tab.click("Fix Dawn")
  expect is_said_to_work(tab)
}

test "the sample gets room for every size, and isn't said to work with less" {
  set_time_limit(120s)
  tab = open_tab("/")
  expect fix_first(tab, ".report")
    .starts_with("“Slide in” now ends when its block is in the middle")
  expect fix_first(tab, ".report").starts_with("Added 27 vh of space at the end.")
  expect other_count(tab) == "No problems" and is_said_to_work(tab)

  select_row(tab, 19)
  tab.type("Height", "7")
  open_problems(tab)
  expect tab.texts(css(".verdict")) == ["Works", "Works", "Works"] and not is_said_to_work(tab)
  expect tab.texts(css(".size-report h3")) == ["Come and go · Then, morning"]
  expect other_problems(tab) == [
    "360 × 800 by 28 px",
    "390 × 844 by 41 px",
    "430 × 932 by 121 px",
    "820 × 1180 by 47 px",
    "2560 × 1440 by 125 px",
  ]
  tab.click("Export")
  expect tab.is_visible("5 problems left")

  tab.click("Close")
  expect fix_first(tab, ".size-report").starts_with("Added 13 vh") and is_said_to_work(tab)
}

const entering = Anchor { event: :top_reaches, line: 100 }

test "a change that fails on one listed size is taken once that size is removed" {
  set_time_limit(120s)
  jumping = Block { ..heading(2, "End"), effects: [fade(9, entering, :after(px(0)))] }
  tab = open_story(Story { blocks: [space_in_vh(1, 100), jumping, space(3, 400)] })
  expect tab.count(css(".problem")) == 3 and other_count(tab) == "9 problems"
  expect fix_first(tab, ".report").starts_with("“Fade” now lasts for a quarter of a screen.")
  expect is_said_to_work(tab)

  for control in ["Undo", "Edit sizes", "Remove: 2560 × 1440"] { tab.click(control) }
  tab.press("escape")
  expect fix_first(tab, ".report").starts_with("“Fade” now ends when its block is in the middle")
  expect is_said_to_work(tab)
  tab.reload()
  tab.click("Edit sizes")
  expect tab.count(css(".chip")) == 11
}

test "a problem that can't be solved on one size is solved on the rest, and Fix says so" {
  set_time_limit(120s)
  lines = Block {
    ..text_block(2, :paragraph, "Line\n".repeat(14)),
    effects: [fade(8, entering, :at(Anchor { event: :bottom_reaches, line: 50 }))],
  }

  tab = open_story(between_spaces([lines]))
  expect tab.texts(css(".problem strong")) == ["Phone", "Desktop"]
  expect other_count(tab) == "5 problems"
  expect fix_first(tab, ".report").starts_with(
    "“Fade” now ends when its block is in the middle of the screen. The problem remains on 1 size."
  )
  expect other_problems(tab) == ["844 × 390 by 114 px"] and tab.count(css(".problem")) == 0

  fixed = tab.stored(:unsent, "story")
  expect fix_first(tab, ".size-report").contains("so nothing was changed")
  expect tab.stored(:unsent, "story") == fixed
}

test "Fix gives up rather than fade a long paragraph before it's read" {
  set_time_limit(120s)
  tab = open_story(long_read(true))
  expect counts(tab) == (6, 18)
  expect fix_first(tab, ".report").contains("so nothing was changed") and tab.is_disabled("Undo")
}

test "Fix still makes room for a long paragraph's fade" {
  set_time_limit(120s)
  tab = open_story(long_read(false))
  expect fix_first(tab, ".report").starts_with("Added 82 vh of space at the end.")
  expect counts(tab) == (3, 9)
}
