import test_tabs { BrowserTab, css, open_tab }
import ./driving { drawn, positions }

with test_tabs

fn everything_drawn(tab: BrowserTab) -> List<Text> {
  var found = List<Text>()
  for device in ["phone", "tablet", "desktop"] {
    for block in 1..=8 {
      for name in ["transform", "opacity", "style"] { found.push(drawn(tab, device, block, name)) }
    }
  }

  found
}

test "a position looks the same from above and from below" {
  set_time_limit(120s)
  tab = open_tab("/")
  var going_down = List<List<Text>>()
  for _ in 0..4 {
    going_down.push(everything_drawn(tab))
    tab.press_in("Phone preview", "pagedown")
    expect everything_drawn(tab) != going_down.last()
  }

  for seen in reverse going_down {
    tab.press("pageup")
    expect everything_drawn(tab) == seen
  }
}

test "each preview breaks the title for its own width" {
  tab = open_tab("/")
  expect tab.texts(css(".preview-phone [data-block='1'] text")) == ["The Last", "Lighthouse"]
  expect tab.texts(css(".preview-desktop [data-block='1'] text")) == ["The Last Lighthouse"]
}

test "the previews reach the bottom together" {
  tab = open_tab("/")
  tab.press_in("Tablet preview", "end")
  expect positions(tab).size == 3
  for position in positions(tab) {
    (scroll, bottom) = position.cut_text(" / ")
    expect bottom == scroll
  }
}
