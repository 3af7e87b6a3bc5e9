import test_tabs { BrowserTab, css, open_tab, role, wait }
import ../driving { bar, bottoms, drawn, pick, row_names, select_row, signed_rows, switch_mark }

with test_tabs

fn growth(tab: BrowserTab, before: [Int]) -> List<Int> {
  now = bottoms(tab)
  List.filled_by(3, i => now[i] - before[i])
}

test "pinning a block pushes the next one down by exactly the pinned distance" {
  tab = open_tab("/")
  before = bottoms(tab)

  // Above the storm are 4 gaps of 56, blocks of 110, 327 and 90, and a pin of 267.
  expect drawn(tab, "phone", 4, "transform") == "translate(0 1018) scale(1)"
  select_row(tab, 1)
  tab.click("Pin in place")
  expect growth(tab, before) == [334, 512, 450]
  tab.type("Hold for unit", "px")
  expect growth(tab, before) == [334, 334, 334]
  tab.type("Hold for", "123")
  expect growth(tab, before) == [123, 123, 123]
  expect drawn(tab, "phone", 4, "transform") == "translate(0 1141) scale(1)"
  tab.click("Pin in place")
  expect bottoms(tab) == before
}

test "a distance that makes no sense is ignored" {
  tab = open_tab("/")
  select_row(tab, 2)
  tab.type("Hold for", each("", "-5"))
  expect tab.attribute("Hold for", "aria-invalid") == "true"
  tab.focus("Name")
  expect tab.value("Hold for") == "40" and tab.is_disabled("Undo")
}

test "a burst of typing is one step of Undo" {
  tab = open_tab("/")
  select_row(tab, 1)
  tab.type("Text", "Harbor")
  wait(2s)
  tab.type("Text", "Harbor lights")
  expect tab.texts(css(".preview-desktop [data-block='1'] text")) == ["Harbor lights"]
  tab.click("Undo")
  expect tab.value("Text") == "Harbor"
  tab.click("Undo")
  expect tab.value("Text") == "The Last Lighthouse"
}

test "text that grows too tall is reported as it's typed" {
  tab = open_tab("/")
  select_row(tab, 3)
  tab.type("Text", "a\n".repeat(21))
  expect tab.texts(css(".warnings .problem"))
    == ["Desktop Never fully visible: it's 45 px taller than the screen."]
}

test "a block is duplicated and deleted with its effects" {
  tab = open_tab("/")
  before = row_names(tab)
  select_row(tab, 1)
  tab.click("Duplicate block")
  expect row_names(tab) == before[..2] + before
  wait(1s)
  tab.click("Delete block")
  expect row_names(tab) == before and tab.has_text(css("aside"), "Pick a block")
}

test "a picture takes another scene and shape" {
  tab = open_tab("/")
  select_row(tab, 2)
  tab.click("Storm")
  tab.type("Shape", "Tall")
  image = css(".preview-phone [data-block='2'] image")
  expect tab.attribute(image, "href") == "/scenes/storm.svg"
    and tab.attribute(image, "height") == "436"
}

test "a block is held at the top of the screen" {
  tab = open_tab("/")
  select_row(tab, 2)
  tab.type("Hold at", "The top of the screen")
  tab.press_in("Phone preview", "home")
  for _ in 0..each(6, 12) { tab.press("down") }
  expect bar(tab, 2, ".bar-pin") == "Pinned from 222 to 489 px"
  expect tab.attribute(css(".preview-phone .outline"), "style")?.contains("top: 0%") == true
}

test "text takes another style" {
  tab = open_tab("/")
  select_row(tab, 1)
  tab.type("Style", "Paragraph")
  expect tab.attribute(css(".preview-phone [data-block='1'] text"), "font-size") == "20"
}

test "a new unit keeps a length as it is on the timeline's screen" {
  tab = open_tab("/")
  tab.click(role(:tab, "Desktop"))
  select_row(tab, 2)
  tab.type("Hold for unit", "px")
  expect tab.value("Hold for") == "360"
}

test "a pin keeps its edge when its distance changes" {
  tab = open_tab("/")
  select_row(tab, 2)
  tab.type("Hold at", "The top of the screen")
  tab.type("Hold for", "100")
  expect bar(tab, 2, ".bar-pin") == "Pinned from 222 to 889 px"
}

test "typing in two fields is two steps of Undo" {
  tab = open_tab("/")
  select_row(tab, 2)
  tab.type("Name", "Rocks")
  tab.type("Hold for", "7")
  tab.click("Undo")
  expect tab.value("Name") == "Rocks" and tab.value("Hold for") == "40"
}

test "a space can have no height, and still takes a gap" {
  tab = open_tab("/")
  before = bottoms(tab)
  pick(tab, "Add block", "Empty space")
  tab.type("Height", "0")
  expect growth(tab, before) == [56, 76, 112]
}

test "a block gets the effect that was asked for" {
  tab = open_tab("/")
  select_row(tab, 7)
  tab.click("Add Wipe in")
  expect tab.value("Effect name") == "Wipe in" and tab.value("Wiped") == "100"
}

test "each switch of As intended is one step of Undo, and the mark is kept" {
  tab = open_tab("/")
  for id in [2, 1, 1] { switch_mark(tab, id) }
  expect signed_rows(tab) == ["Skerry Point"] and not tab.is_checked("As intended")
  tab.click("Undo")
  expect signed_rows(tab) == ["The Last Lighthouse", "Skerry Point"]
  expect tab.is_checked("As intended")
  tab.reload()
  expect signed_rows(tab) == ["The Last Lighthouse", "Skerry Point"]
}

test "a new block of any kind isn't marked, even after one that is, and can be" {
  tab = open_tab("/")
  switch_mark(tab, 1)
  pick(tab, "Add block", each("Heading", "Picture", "Empty space"))
  expect not tab.is_checked("As intended") and signed_rows(tab).size == 1
  tab.click("As intended")
  expect signed_rows(tab).size == 2
}
