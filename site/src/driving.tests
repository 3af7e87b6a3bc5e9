// What the page tests share.
import codec
import test_tabs { BrowserTab, becomes_true, css, role }

pub fn positions(tab: BrowserTab) -> List<Text> { tab.texts(css(".position")) }

// An attribute of a block, as one preview draws it.
pub fn drawn(tab: BrowserTab, device: Str, block: Int, attribute: Str) -> Text {
  tab.attribute(css(".preview-{device} [data-block='{block}']"), attribute) else ""
}

// What a bar in one block's rows of the timeline says about itself.
pub fn bar(tab: BrowserTab, block: Int, selector: Str) -> Text {
  tab.name_of(css("[data-rows='{block}'] {selector}"))
}

pub fn row_names(tab: BrowserTab) -> List<Text> { tab.texts(css("[data-rows] .name span")) }

pub fn pick(tab: BrowserTab, menu: Str, item: Str) {
  tab.click(menu)
  tab.click(role(:menuitem, item))
}

// Selects a block or an effect, by its row in the timeline.
pub fn select_row(tab: BrowserTab, id: Int) { tab.click(css("#row-{id} .name")) }

// How far each preview can scroll.
pub fn bottoms(tab: BrowserTab) -> List<Int> {
  ["Phone", "Tablet", "Desktop"].map(
    device => tab.attribute("{device} preview", "aria-valuemax")?.to_int()
      else panic("it's a number")
  )
}

// The selected effect's range on each screen.
pub fn ranges(tab: BrowserTab) -> List<Text> { tab.texts(css(".ranges dd")) }

// Gives the first picture a photo, which is a GIF of one pixel.
pub fn drop_photo(tab: BrowserTab) {
  gif = codec.from_base64("R0lGODlhAQABAIAAAP8AAAAAACwAAAAAAQABAAACAkQBADs=")
    else panic("it's base64")
  tab.add_file("red.gif", "image/gif", gif)
  select_row(tab, 2)
  tab.drop_files(css(".drop"), ["red.gif"])
}

pub fn comes_to_show_photo(tab: BrowserTab) -> Bool {
  becomes_true(5s, () => tab.count(css("[data-block='2'] image[href^='data:image/']")) == 3)
}
