import test_tabs { BrowserTab, css, open_tab }
import ../driving { is_near, open_story, scrolls, select_row }
import ../rules/fixtures { pinned_story, space }
import ../rules/story { Story }

with test_tabs

fn phone_scroll(tab: BrowserTab) -> Int? {
  tab.attribute("Phone preview", "aria-valuenow")?.to_int()
}

test "the wheel scrolls a preview" {
  tab = open_tab("/")
  tab.scroll_by("Phone preview", 0.0, 300.0)
  tab.scroll_by("Phone preview", 0.0, -100.0)
  expect phone_scroll(tab) == 200
}

test "the page follows a finger, and a drag selects nothing" {
  tab = open_tab("/")
  height = tab.bounding_box("Phone preview").height
  tab.finger_down("Phone preview", 50.0, height * 0.7)
  tab.finger_move("Phone preview", 50.0, height * 0.4)
  if each(true, false) { tab.finger_up() } else { tab.cancel_touch() }
  tab.hover("Phone preview")
  expect phone_scroll(tab) == 200 and tab.count(css(".track.selected")) == 0
}

test "a click selects the block under it" {
  tab = open_tab("/")
  tab.click("Phone preview")
  expect tab.texts(css(".track.selected .name")) == ["Skerry Point"] and phone_scroll(tab) == 0
}

test "an anchor's line is drawn across the screen" {
  tab = open_tab("/")
  select_row(tab, 18)
  (screen, line) =
    (tab.bounding_box("Phone preview"), tab.bounding_box(css(".preview-phone .guide-end")))
  expect (line.y + line.height / 2.0 - screen.y - screen.height * 0.88).abs() < 1.0
}

test "a scrolled preview is dragged and clicked from where it is" {
  tab = open_story(pinned_story())
  tab.press_in("Desktop preview", "pagedown")
  height = tab.bounding_box("Desktop preview").height
  tab.finger_down("Desktop preview", 50.0, height * 0.7)
  tab.finger_move("Desktop preview", 50.0, height * 0.5)
  tab.finger_up()
  expect scrolls(tab)[2] == 1200
  tab.click("Desktop preview")
  expect tab.count(css("#row-2.selected")) == 1
}

test "the thumb shows which part of the page is on screen" {
  tab = open_story(pinned_story())
  tab.press_in("Phone preview", "pagedown")
  (screen, thumb) =
    (tab.bounding_box("Phone preview"), tab.bounding_box(css(".glass-phone .thumb")))
  one_screen = screen.height * 600.0 / 2724.0
  expect is_near(thumb.y - screen.y, one_screen) and is_near(thumb.height, one_screen)
}

test "each key scrolls by its own distance" {
  tab = open_story(pinned_story())
  for (name, scroll) in [
    ("down", 40), ("right", 80), ("shift+down", 81), ("up", 41), ("left", 1), ("ctrl+down", 1),
    ("end", 2124), ("pageup", 1524), ("home", 0),
  ] {
    tab.press_in("Phone preview", name)
    expect phone_scroll(tab) == scroll
  }
}

test "dragging a page that's too short to scroll leaves the others where they are" {
  tab = open_story(Story { blocks: [space(1, 750)] })
  tab.press_in("Phone preview", "end")
  tab.finger_down("Tablet preview", 50.0, 150.0)
  tab.finger_move("Tablet preview", 50.0, 100.0)
  tab.finger_up()
  expect scrolls(tab) == [195, 0, 74]
}
