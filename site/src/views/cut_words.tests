import test_tabs { BrowserTab, css }
import ../driving {
  counts, is_said_to_work, open_problems, open_story, other_problems, scrolls, select_row,
  switch_mark,
}
import ../rules/fixtures { between_spaces, from_the_top, heading, space_in_vh }
import ../rules/look { Pose }
import ../rules/presets { Preset }
import ../rules/screens { Screens, px }
import ../rules/story { Block, Story }

with test_tabs

fn open_heading(text: Str) -> BrowserTab {
  open_story(Story { blocks: [heading(1, text), space_in_vh(2, 100)] })
}

fn on_phone(tab: BrowserTab) -> List<Text> { tab.texts(css(".preview-phone text")) }

fn fix_buttons(tab: BrowserTab) -> Int { tab.count(css(".reports header button")) }

const is_cut = "Word is cut: “Congratulations” doesn't fit on a line."

test "a cut word is listed, counted and flagged, and has no Fix" {
  tab = open_heading("Congratulations")
  expect on_phone(tab) == ["Congratulation", "s"]
  expect tab.texts(css(".problem")) == ["Phone {is_cut}"]
  expect other_problems(tab) == ["320 × 568", "360 × 800", "390 × 844"]
  expect tab.texts(css(".size-report p")) == [is_cut]
  expect tab.texts(css(".verdict")) == ["1 problem", "Works", "Works"]
  expect tab.count(css("#row-1 .flag")) == 1
  expect fix_buttons(tab) == 0 and not is_said_to_work(tab)

  select_row(tab, 1)
  expect tab.texts(css(".warnings .problem")) == ["Phone {is_cut}"]
  tab.click("Export")
  expect tab.is_visible("4 problems left")
}

test "one card names each size's own cut word" {
  tab = open_heading("Sustainability Congratulations")
  expect counts(tab) == (1, 3) and fix_buttons(tab) == 0
  expect tab.texts(css(".problem")) == ["Phone {is_cut}"] and tab.count(css(".size-report")) == 1
  expect tab.texts(css(".size-report p, .size-problem")) == [
    "Word is cut: “Sustainability” doesn't fit on a line.",
    "320 × 568",
    is_cut,
    "360 × 800",
    "390 × 844",
  ]
}

test "two previews of one size each have the problem, and the first takes a picked size" {
  blocks: List<Block> = [heading(1, "Congratulations"), space_in_vh(2, 100)]
  tab = open_story(Story { blocks, screens: Screens { tablet: Screens {}.phone } })
  expect counts(tab) == (2, 3)
  expect tab.texts(css(".problem")) == ["Phone {is_cut}", "Tablet {is_cut}"]
  tab.click("390 × 844 {is_cut}")
  expect tab.texts(css("figcaption .size")) == ["390 × 844", "375 × 667", "1440 × 900"]
  expect counts(tab) == (2, 2)
}

test "marking a cut heading makes the story work, and so does making it a quote" {
  tab = open_heading("Congratulations")
  expect counts(tab) == (1, 3)
  if each(true, false) {
    switch_mark(tab, 1)
  } else {
    select_row(tab, 1)
    tab.type("Style", "quote")
  }

  open_problems(tab)
  expect is_said_to_work(tab) and tab.count(css(".flag")) == 0
}

test "a sum is reported on just the sizes where it's cut" {
  expect counts(open_heading("$1,250,000,000")) == (1, 2)
  tab = open_heading(each("€125,000,000", "$125,000,000"))
  expect counts(tab) == (0, 1) and other_problems(tab) == ["320 × 568"]
}

test "Japanese and flags take several lines, and aren't reported" {
  tab = open_heading(each(Text("灯台の物語はここから始まります"), "🇮🇹".repeat(12)))
  expect on_phone(tab).size == 3 and is_said_to_work(tab)
}

test "a cut word comes on top of other problems, which Fix solves as it would without it" {
  set_time_limit(120s)
  last = Block { ..heading(2, "Congratulations"), effects: [Preset.fade_up.effect(9)] }
  tab = open_story(Story { blocks: [space_in_vh(1, 100), last] })
  expect counts(tab) == (7, 21) and fix_buttons(tab) == 4

  // The block's own Fix does the same as its effect's.
  tab.click(each("Fix Fade up · Congratulations", "Fix Congratulations"))
  expect tab.texts(css(".toast")) == ["Added 41 vh of space at the end. ×"]
  expect counts(tab) == (1, 3) and fix_buttons(tab) == 0
}

test "picking another size's cut word centers its text at that size" {
  tab = open_story(between_spaces([heading(2, "Congratulations")]))
  expect counts(tab) == (1, 3)
  tab.click("320 × 568 {is_cut}")
  expect on_phone(tab) == ["Congratulati", "ons"]

  // The text is at 680 and 110 tall, and the middle of the screen is at 284.
  expect scrolls(tab)[0] == 451
}

test "picking a cut word in a tall text centers the cut" {
  tab = open_story(between_spaces([heading(2, "Yes\n".repeat(30) + "Congratulations")]))
  tab.click(css(".problem", showing: "Word is cut"))

  // The text is at 779, the cut is 31 lines of 55 into it, and the middle of the screen is at 334.
  expect scrolls(tab)[0] == 2150
}

test "picking a cut word waits for its text to appear" {
  fade_in = from_the_top(8, Pose { opacity: 0 }, Pose {}, :after(px(700)))
  tab = open_story(between_spaces([Block { ..heading(2, "Congratulations"), effects: [fade_in] }]))
  tab.click(css(".problem", showing: "Word is cut"))
  expect scrolls(tab)[0] == 700
}
