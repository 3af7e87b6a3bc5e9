import test_tabs { css, open_tab }
import ../driving { drawn, is_near, open_story, scrolls, select_row }
import ../rules/fixtures { pinned_story }

with test_tabs

test "each preview has its screen's name, size and shape" {
  tab = open_tab("/")
  expect tab.texts(css("figcaption strong")) == ["Phone", "Tablet", "Desktop"]
  expect tab.texts(css("figcaption .size")) == ["375 × 667", "768 × 1024", "1440 × 900"]

  shapes = [375.0 / 667.0, 0.75, 1.6]
  for i, glass in tab.bounding_boxes(css(".glass")) {
    expect is_near(glass.width, glass.height * shapes[i])
  }
}

test "a pinned block stands still in every preview, and they let it go together" {
  tab = open_story(pinned_story())
  select_row(tab, 2)
  for expected in [[912, 824, 824], [1062, 1074, 1074], [1212, 1324, 1324]] {
    expect scrolls(tab) == expected
    expect drawn(tab, "phone", 2, "transform") == "translate(0 200) scale(1)"
    expect drawn(tab, "tablet", 2, "transform") == "translate(0 400) scale(1)"
    expect drawn(tab, "desktop", 2, "transform") == "translate(0 400) scale(1)"
    tab.scroll_by("Desktop preview", 0.0, 250.0)
  }

  // The last block is centered 712 pixels after the pin on the desktop, and 656 on the phone.
  expect drawn(tab, "phone", 2, "transform") == "translate(0 -30) scale(1)"
  expect drawn(tab, "desktop", 2, "transform") == "translate(0 150) scale(1)"
}

test "a preview's verdict opens the problems" {
  tab = open_story(pinned_story())
  select_row(tab, 1)
  expect tab.count(css(".report")) == 0
  tab.click("1 problem")
  expect tab.count(css(".report")) == 1
}
