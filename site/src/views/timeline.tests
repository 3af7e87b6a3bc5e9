import test_tabs { css, open_tab, role, wait }
import ../driving { bar, positions, row_names }

with test_tabs

test "the bars are worked out again for each screen" {
  tab = open_tab("/")

  // The title is 56 pixels down and 110 tall on the phone, and 112 down and 126 tall on the
  // desktop.
  expect bar(tab, 1, ".bar-passage") == "On screen from 0 to 166 px"
  expect bar(tab, 1, ".bar-visible") == "Fully visible from 0 to 23 px"
  expect bar(tab, 1, ".bar") == "Plays from 23 to 166 px"
  tab.click(role(:tab, "Desktop"))
  expect bar(tab, 1, ".bar") == "Plays from 67 to 238 px"
}

test "the ruler scrubs while it's held, and lines up with the bars" {
  tab = open_tab("/")
  (ruler, passage) =
    (tab.bounding_box("Playhead"), tab.bounding_box(css("[data-rows='1'] .bar-passage")))
  tab.point_at("Playhead", 300.0, 10.0)
  tab.pointer_down()
  tab.point_at("Playhead", passage.x + passage.width - ruler.x, 10.0)
  tab.pointer_up()
  tab.point_at("Playhead", 400.0, 10.0)

  // One of the ruler's pixels is about 4 of the page's.
  scroll = tab.attribute("Phone preview", "aria-valuenow")?.to_int() else panic("it's a number")
  expect (scroll - 166).abs() <= 4
  expect (tab.bounding_box(css(".playhead")).x - passage.x - passage.width).abs() <= 2.0
}

test "playing stops at the bottom, starts over, and gives way to scrolling" {
  tab = open_tab("/")
  tab.press_in("Playhead", "end")
  at_bottom = positions(tab)
  tab.press("left")
  tab.click("Play")
  wait(1s)
  expect positions(tab) == at_bottom
  tab.click("Play")
  wait(200ms)
  expect tab.is_visible("Pause") and positions(tab) != at_bottom
  tab.press_in("Playhead", "home")
  wait(200ms)
  expect tab.is_visible("Play") and tab.texts(css(".readout")) == ["Scrolled 0 px"]
}

test "a block is moved by its handle, with its effects" {
  tab = open_tab("/")
  tab.press_in(css(".blocks > li:first-of-type > button"), "space")
  tab.press("down")
  tab.press("space")
  expect row_names(tab)[..4] == ["Skerry Point", "Zoom in", "The Last Lighthouse", "Fade away"]
}

test "a zoomed timeline keeps the playhead in view" {
  tab = open_tab("/")
  tab.type("Zoom the timeline", "4")
  tab.press_in("Phone preview", "end")
  expect tab.bounding_box(css(".playhead")).overlaps(tab.bounding_box(css(".scroller")))
}

test "pins, problems and the bottom of the page are marked" {
  tab = open_tab("/")
  expect bar(tab, 2, ".bar-pin") == "Pinned from 52 to 319 px"
  expect tab.count(css(".flag")) == 3 and tab.count(css("#row-18 .flag")) == 1
  tab.press_in("Playhead", "end")
  expect (tab.bounding_box(css(".beyond")).x - tab.bounding_box(css(".playhead")).x).abs() <= 1.0
}
