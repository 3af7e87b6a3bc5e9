// What the page tests share.
import codec
import json
import test_tabs { BrowserTab, becomes_true, css, open_tab, role, wait }
import ./rules/fixtures { gif_in_base64 }
import ./rules/screens { Screen }
import ./rules/story { Story }

pub fn open_story(saved: Story) -> BrowserTab {
  tab = open_tab("/")
  tab.store(:unsent, "story", json.encode(saved))
  tab.reload()
  tab
}

// Layout gives fractions of a pixel, and a border may take up one.
pub fn is_near(measured: F64, wanted: F64) -> Bool { (measured - wanted).abs() <= 1.0 }

// Checks where something is in a preview, given its left, top, width and height on that screen.
pub fn expect_box(tab: BrowserTab, device: Str, screen: Screen, selector: Str, wanted: [Int]) {
  glass = tab.bounding_box(css(".glass-{device}"))
  found = tab.bounding_box(css(".glass-{device} {selector}"))
  for i, measured in [found.x - glass.x, found.y - glass.y, found.width, found.height] {
    expect is_near(measured, F64(wanted[i]) * glass.height / F64(screen.height))
  }
}

pub fn positions(tab: BrowserTab) -> List<Text> { tab.texts(css(".position")) }

// An attribute of a block, as one preview draws it.
pub fn drawn(tab: BrowserTab, device: Str, block: Int, attribute: Str) -> Text {
  tab.attribute(css(".preview-{device} [data-block='{block}']"), attribute) else ""
}

// What a bar in one block's rows of the timeline says about itself.
pub fn bar(tab: BrowserTab, block: Int, selector: Str) -> Text {
  tab.name_of(css("[data-rows='{block}'] {selector}"))
}

pub fn row_names(tab: BrowserTab) -> List<Text> { tab.texts(css("[data-rows] .name span")) }

pub fn pick(tab: BrowserTab, menu: Str, item: Str) {
  tab.click(menu)
  tab.click(role(:menuitem, item))
}

// Opens a story's file from the Story menu.
pub fn open_file(tab: BrowserTab, contents: [u8]) {
  tab.add_file("story.json", "application/json", contents)
  tab.click("Story")
  tab.type(css(".choices input[type=file]"), "story.json")
}

// Selects a block or an effect, by its row in the timeline.
pub fn select_row(tab: BrowserTab, id: Int) { tab.click(css("#row-{id} .name")) }

// Turns a block's "As intended" on or off.
pub fn switch_mark(tab: BrowserTab, id: Int) {
  select_row(tab, id)
  tab.click("As intended")
}

// The names of the timeline's rows that have the sign of a marked block.
pub fn signed_rows(tab: BrowserTab) -> List<Text> { tab.texts(css(".name:has(.intended) span")) }

// How far each preview can scroll.
pub fn bottoms(tab: BrowserTab) -> List<Int> { of_each_preview(tab, "aria-valuemax") }

pub fn scrolls(tab: BrowserTab) -> List<Int> { of_each_preview(tab, "aria-valuenow") }

fn of_each_preview(tab: BrowserTab, attribute: Str) -> List<Int> {
  ["Phone", "Tablet", "Desktop"].map(
    device => tab.attribute("{device} preview", attribute)?.to_int() else panic("it's a number")
  )
}

// The selected effect's range on each screen.
pub fn ranges(tab: BrowserTab) -> List<Text> { tab.texts(css(".ranges dd")) }

// Gives the first picture a photo, which is a GIF of one pixel.
pub fn drop_photo(tab: BrowserTab) {
  gif = codec.from_base64(gif_in_base64) else panic("it's base64")
  tab.add_file("red.gif", "image/gif", gif)
  select_row(tab, 2)
  tab.drop_files(css(".drop"), ["red.gif"])
}

pub fn comes_to_show_photo(tab: BrowserTab) -> Bool {
  becomes_true(5s, () => tab.count(css("[data-block='2'] image[href^='data:image/']")) == 3)
}

pub fn open_problems(tab: BrowserTab) { tab.click(css("aside [role=tab]", showing: "Problems")) }

// The count under "Other sizes", once they've been checked.
pub fn other_count(tab: BrowserTab) -> Text {
  expect becomes_true(5s, () => tab.texts(css(".other-sizes .count")) != ["Checking…"])
  tab.texts(css(".other-sizes .count")).join("")
}

pub fn other_problems(tab: BrowserTab) -> List<Text> {
  _ = other_count(tab)
  tab.texts(css(".size-problem"))
}

// How many problems are listed on the previews, and how many on other sizes. The counts that
// the page shows have to agree with its lists.
pub fn counts(tab: BrowserTab) -> (Int, Int) {
  (previews, others) = (tab.count(css(".problem")), other_problems(tab).size)
  expect tab.texts(css("aside .badge")) == ["{previews}"]
  expect other_count(tab)
    == if others == 0 { "No problems" } else { others.with_noun("problem", "problems") }
  (previews, others)
}

pub fn cards(tab: BrowserTab) -> List<Text> { tab.texts(css(".report h2, .size-report h3")) }

// Presses the first Fix in a list, and gives the newest notice.
pub fn fix_first(tab: BrowserTab, list: Literal) -> Text {
  wait(1s)
  tab.click(css("{list}:first-child header button"))
  tab.texts(css(".toast"))[0]
}

pub fn is_said_to_work(tab: BrowserTab) -> Bool {
  _ = other_count(tab)
  tab.has_text(css("aside"), "It works")
}
