import test_tabs { css, open_tab }
import ../driving { expect_box, is_near, open_story, select_row }
import ../rules/fixtures { pinned_story }
import ../rules/screens { Screens }

with test_tabs

test "the selected block is outlined on each screen" {
  tab = open_tab("/")
  select_row(tab, 2)
  expect_box(tab, "phone", Screens {}.phone, ".outline", [24, 170, 327, 327])
  expect_box(tab, "desktop", Screens {}.desktop, ".outline", [410, 140, 620, 620])
}

test "a start's line is drawn, if its event has one" {
  tab = open_story(pinned_story())
  select_row(tab, 9)
  expect tab.count(css(".guide")) == 0
  tab.type("Start event", "Top reaches a line")
  tab.type("Start line", "20")
  screen = tab.bounding_box("Tablet preview")
  line = tab.bounding_box(css(".preview-tablet .guide-start"))
  expect is_near(line.y + line.height / 2.0, screen.y + screen.height * 0.2)
}
