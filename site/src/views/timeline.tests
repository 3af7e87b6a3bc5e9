import test_tabs { BrowserTab, css, open_tab, role, wait }
import ../driving { bar, is_near, open_story, positions, row_names, scrolls }
import ../rules/fixtures { pinned_story }

with test_tabs

test "the bars are worked out again for each screen" {
  tab = open_tab("/")

  // The title is 56 pixels down and 110 tall on the phone, and 112 down and 126 tall on the
  // desktop.
  expect bar(tab, 1, ".bar-passage") == "On screen from 0 to 166 px"
  expect bar(tab, 1, ".bar-visible") == "Fully visible from 0 to 23 px"
  expect bar(tab, 1, ".bar") == "Plays from 23 to 166 px"
  tab.click(role(:tab, "Desktop"))
  expect bar(tab, 1, ".bar") == "Plays from 67 to 238 px"
}

test "the ruler scrubs while it's held, and lines up with the bars" {
  tab = open_tab("/")
  (ruler, passage) =
    (tab.bounding_box("Playhead"), tab.bounding_box(css("[data-rows='1'] .bar-passage")))
  tab.point_at("Playhead", 300.0, 10.0)
  tab.pointer_down()
  tab.point_at("Playhead", passage.x + passage.width - ruler.x, 10.0)
  tab.pointer_up()
  tab.point_at("Playhead", 400.0, 10.0)

  // One of the ruler's pixels is about 4 of the page's.
  scroll = tab.attribute("Phone preview", "aria-valuenow")?.to_int() else panic("it's a number")
  expect (scroll - 166).abs() <= 4
  expect (tab.bounding_box(css(".playhead")).x - passage.x - passage.width).abs() <= 2.0
}

test "playing stops at the bottom, starts over, and gives way to scrolling" {
  tab = open_tab("/")
  tab.press_in("Playhead", "end")
  at_bottom = positions(tab)
  tab.press("left")
  tab.click("Play")
  wait(1s)
  expect positions(tab) == at_bottom
  tab.click("Play")
  wait(200ms)
  expect tab.is_visible("Pause") and positions(tab) != at_bottom
  tab.press_in("Playhead", "home")
  wait(200ms)
  expect tab.is_visible("Play") and tab.texts(css(".readout")) == ["Scrolled 0 px"]
}

test "a block is moved by its handle, with its effects" {
  tab = open_tab("/")
  tab.press_in(css(".blocks > li:first-of-type > button"), "space")
  tab.press("down")
  tab.press("space")
  expect row_names(tab)[..4] == ["Skerry Point", "Zoom in", "The Last Lighthouse", "Fade away"]
}

test "a zoomed timeline keeps the playhead in view" {
  tab = open_tab("/")
  tab.type("Zoom the timeline", "4")
  tab.press_in("Phone preview", "end")
  expect tab.bounding_box(css(".playhead")).overlaps(tab.bounding_box(css(".scroller")))
}

test "pins, problems and the bottom of the page are marked" {
  tab = open_tab("/")
  expect bar(tab, 2, ".bar-pin") == "Pinned from 52 to 319 px"
  expect tab.count(css(".flag")) == 3 and tab.count(css("#row-18 .flag")) == 1
  tab.press_in("Playhead", "end")
  expect (tab.bounding_box(css(".beyond")).x - tab.bounding_box(css(".playhead")).x).abs() <= 1.0
}

// Where the ruler's labels put a scroll position.
fn on_ruler(tab: BrowserTab, scroll: Int) -> F64 {
  zero = tab.bounding_box(css(".tick", text: "0")).x
  zero + (tab.bounding_box(css(".tick", text: "2,000")).x - zero) * F64(scroll) / 2000.0
}

test "every kind of bar lies under the ruler's numbers for it" {
  tab = open_story(pinned_story())
  tab.click(role(:tab, "Desktop"))
  expect tab.count(css(".bar-pin")) == 1
  for (kind, start, end) in [
    (".bar-passage", 224, 1924), (".bar-pin", 824, 1324), (".effect", 824, 2124),
  ] {
    found = tab.bounding_box(css("[data-rows='2'] {kind}"))
    expect is_near(found.x, on_ruler(tab, start))
    expect is_near(found.x + found.width, on_ruler(tab, end))
  }
}

test "the ruler and the playhead measure the chosen screen" {
  tab = open_story(pinned_story())
  tab.click(role(:tab, "Desktop"))
  tab.point_at("Playhead", on_ruler(tab, 1800) - tab.bounding_box("Playhead").x, 10.0)
  tab.pointer_down()
  tab.pointer_up()

  // One of the ruler's pixels is about 3 of the page's.
  scroll = scrolls(tab)[2]
  expect (scroll - 1800).abs() <= 4
  expect tab.texts(css(".readout")) == ["Scrolled {scroll.with_commas()} px"]
  for found in tab.bounding_boxes(css(".playhead, .marker")) {
    expect is_near(found.x + found.width / 2.0, on_ruler(tab, scroll))
  }
}

test "the ruler is as long as the chosen screen's page" {
  tab = open_tab("/")
  expect tab.texts(css(".tick")).last() == "3,000"
  tab.click(role(:tab, "Tablet"))
  expect tab.texts(css(".tick")).last() == "4,000"
}

test "playing covers 0.45 of the chosen screen in a second" {
  tab = open_story(pinned_story())
  tab.click(role(:tab, "Desktop"))
  tab.click("Play")
  wait(1s)

  // A frame may be missed at each end, and each is under 8 pixels.
  expect 434 <= scrolls(tab)[2] <= 450
}

test "the keyboard can read where a block is on screen, fully visible and pinned" {
  tab = open_tab("/")
  tab.press_in(css("#row-2 .name"), "enter")
  for kind in ["passage", "visible", "pin"] {
    tab.press("tab")
    wait(1s)
    expect tab.texts(role(:tooltip)) == [bar(tab, 2, ".bar-{kind}")]
  }
}
