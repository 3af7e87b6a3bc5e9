import test_tabs { BrowserTab, css, open_tab, wait }
import ./driving { counts, drawn, fix_first, open_story, pick, positions, select_row }
import ./rules/fixtures { photo }
import ./rules/sample

with test_tabs

test "README.md's example runs as it's shown" {
  set_time_limit(120s)
  tab = open_tab("/")
  expect counts(tab) == (6, 23)
  expect fix_first(tab, ".report")
    .starts_with("“Slide in” now ends when its block is in the middle of the screen.")
  expect counts(tab) == (5, 19)
  expect fix_first(tab, ".report").starts_with("Added 27 vh of space at the end.")
  expect counts(tab) == (0, 0) and tab.is_visible("It works on all three screens and 9 other sizes")

  for control in ["Export", "Download CSV"] { tab.click(control) }
  expect tab.downloads()[0].text().lines().filter(line => line.contains("Slide in")) == [
    `Phone,5,"“The night of the great storm, t…",15,Slide in,1474,2032,0`,
    `Tablet,5,"“The night of the great storm, t…",15,Slide in,2175,2849,0`,
    `Desktop,5,"“The night of the great storm, t…",15,Slide in,2296,2929,0`,
  ]
}

fn everything_drawn(tab: BrowserTab) -> List<Text> {
  var found = List<Text>()
  for device in ["phone", "tablet", "desktop"] {
    for block in 1..=8 {
      for name in ["transform", "opacity", "style"] { found.push(drawn(tab, device, block, name)) }
    }
  }

  found
}

test "a position looks the same from above and from below" {
  set_time_limit(120s)
  tab = open_tab("/")
  var going_down = List<List<Text>>()
  for _ in 0..4 {
    going_down.push(everything_drawn(tab))
    tab.press_in("Phone preview", "pagedown")
    expect everything_drawn(tab) != going_down.last()
  }

  for seen in reverse going_down {
    tab.press("pageup")
    expect everything_drawn(tab) == seen
  }
}

test "each preview breaks the title for its own width" {
  tab = open_tab("/")
  expect tab.texts(css(".preview-phone [data-block='1'] text")) == ["The Last", "Lighthouse"]
  expect tab.texts(css(".preview-desktop [data-block='1'] text")) == ["The Last Lighthouse"]
}

test "the previews reach the bottom together" {
  tab = open_tab("/")
  tab.press_in("Tablet preview", "end")
  expect positions(tab).size == 3
  for position in positions(tab) {
    (scroll, bottom) = position.cut_text(" / ")
    expect bottom == scroll
  }
}

test "the editor fits a phone, a tablet and a small laptop" {
  tab = open_tab("/")
  tab.resize(each(390, 768, 1024), 700)
  expect not tab.overflows_horizontally(css("html, .stage, figcaption, figure footer"))
}

test "the browser draws a line as wide as the rules measured it" {
  tab = open_tab("/")
  block = each(3, 5)
  select_row(tab, block)
  lines = tab.bounding_box(css(".preview-desktop [data-block='{block}']"))
  expect (lines.width - tab.bounding_box(css(".preview-desktop .outline")).width).abs() < 3.0
}

test "nothing that's done at random breaks the page" {
  set_time_limit(120s)
  open_tab("/").run_random_steps(60)
}

test "whatever has a tooltip can take the focus, at least once its row is picked" {
  tab = open_tab("/")
  mouse_only = "[data-tip]:not(button, label:has(input), [tabindex='0'])"
  for id in sample.lighthouse().ids() {
    select_row(tab, id)
    expect tab.count(css(mouse_only)) == tab.count(css(".track:not(.selected) {mouse_only}"))
  }
}

const windows = [
  (1920, 1080), (1280, 800), (1024, 600), (768, 1024), (390, 700), (320, 568), (700, 390),
]

// The sample has a photo that's missing, so each save to a file leaves a notice that stays.
fn open_with_many_notices() -> BrowserTab {
  var shown = sample.lighthouse()
  shown.blocks.push(photo(20, "gone"))
  tab = open_story(shown)
  tab.set_storage_full(true)
  pick(tab, "Add block", "Heading")
  for _ in 0..5 {
    tab.click("Story")
    tab.click("Save to a file")
  }

  tab
}

test "no notice covers any part of a dialog, and the newest isn't scrolled away" {
  set_time_limit(120s)
  tab = open_with_many_notices()
  for control in each<List<Str>>(["Export"], ["Help"], ["Story", "Load the sample"]) {
    tab.click(control)
  }

  expect tab.count(css(".toast")) == 5

  for (width, height) in windows {
    tab.resize(width, height)
    wait(1s)
    (opened, toasts) = (tab.bounding_box(css("dialog")), tab.bounding_box(css(".toasts")))
    expect opened.y >= 0.0 and not opened.overlaps(toasts)
    expect not opened.overlaps(tab.bounding_box(css("#notices")))

    newest = tab.bounding_box(css(".toast:first-child"))
    expect toasts.y <= newest.y and newest.y + newest.height <= toasts.y + toasts.height + 1.0
    expect toasts.y + toasts.height <= F64(height)
  }
}
