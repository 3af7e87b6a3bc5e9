import test_tabs { css, open_tab }
import ../driving { drawn, open_story, ranges, row_names, select_row }
import ../rules/fixtures { pinned_story }

with test_tabs

test "an anchor is worked out for each screen" {
  tab = open_tab("/")
  select_row(tab, 11)
  expect ranges(tab) == ["23 → 166", "25 → 157", "67 → 238"]
  tab.type("Start line", "0")
  tab.type("Start offset", "-6")
  tab.click("After a distance")
  expect ranges(tab) == ["50 → 384", "70 → 582", "106 → 556"]
  expect tab.texts(css(".sentence"))
    == ["6 px before the top of this block reaches the top of the screen."]
}

test "an effect follows another block, until that's deleted" {
  tab = open_tab("/")
  select_row(tab, 11)
  tab.type("End block", "Skerry Point")

  // The picture is at 222 on the phone, 327 tall, and pinned for 267.
  expect ranges(tab)[0] == "23 → 816"
  select_row(tab, 2)
  tab.click("Delete block")
  select_row(tab, 11)
  expect ranges(tab)[0] == "23 → 166" and tab.value("End block") == "own"
}

test "one pixel past the bottom is reported on every screen" {
  tab = open_tab("/")
  select_row(tab, 11)
  tab.type("End event", "Page is at its bottom")
  expect tab.count(css(".warnings .problem")) == 0
  tab.type("End offset", "1")
  expect tab.texts(css(".warnings .problem")) == ["Phone", "Tablet", "Desktop"].map(
    device => "{device} Can't finish: it ends 1 px past the bottom."
  )
}

test "an effect is added, renamed and deleted" {
  tab = open_tab("/")
  before = row_names(tab)
  select_row(tab, 1)
  tab.click("Add Wipe in")
  tab.type("Effect name", "Curtain")
  expect row_names(tab)[..3] == ["The Last Lighthouse", "Fade away", "Curtain"]
  tab.click("Delete effect")
  expect row_names(tab) == before and tab.value("Text") == "The Last Lighthouse"
}

test "the easing shapes a fade" {
  tab = open_tab("/")

  // Selecting an effect scrolls halfway through it.
  select_row(tab, 13)
  expect drawn(tab, "phone", 3, "opacity") == "0.75"
  tab.type("Easing", "Slow start")
  expect drawn(tab, "phone", 3, "opacity") == "0.25"
}

test "an end follows its distance or its event, and a range that fails is marked" {
  tab = open_story(pinned_story())
  select_row(tab, 9)
  expect tab.texts(css(".ranges dt")) == ["Phone", "Tablet", "Desktop"]
  expect tab.texts(css(".ranges .troubled dd")) == ["912 → 2,212"]
  tab.type("Distance", "50")
  expect ranges(tab) == ["912 → 962", "824 → 874", "824 → 874"]
  tab.type("Start offset", "-200")
  tab.click("At an event")
  expect ranges(tab) == ["712 → 912", "624 → 824", "624 → 824"]
}

test "an anchor keeps its block and its offset when its event changes" {
  tab = open_tab("/")
  select_row(tab, 13)
  tab.type("Start block", "Skerry Point")
  tab.type("Start offset", "5")
  tab.type("Start event", "Pin ends")
  expect tab.value("Start block") == "2" and ranges(tab)[0].starts_with("324 →")
  expect tab.texts(css(".sentence"))[0] == "5 px after “Skerry Point” is let go."
}
