import json
import test_tabs { BrowserTab, css, open_tab, wait }
import ../driving {
  bottoms, is_said_to_work, open_problems, open_story, other_count, other_problems, scrolls,
  select_row,
}
import ../rules/fixtures { paragraph }
import ../rules/story { Story }

with test_tabs

fn previews(tab: BrowserTab) -> List<Text> { tab.texts(css("figcaption .size")) }

test "the sample's other sizes are listed by problem, with their own count" {
  tab = open_tab("/")
  expect other_count(tab) == "23 problems" and other_problems(tab).size == 23
  expect tab.texts(css("aside .badge")) == ["6"] and tab.has_text(css("aside .others"), "+ 23")
  expect not other_problems(tab).any(line => line.starts_with("1280 × 720"))

  card = ".size-report:nth-child(2)"
  expect tab.texts(css("{card} h3, {card} p"))
    == ["Come and go · Then, morning", "Can't finish: it ends past the bottom."]
  expect tab.texts(css("{card} .size-problem")).has("390 × 844 by 156 px")
}

test "picking a problem gives its size to the nearest preview, and Undo takes it back" {
  tab = open_tab("/")
  expect other_count(tab) == "23 problems"
  tab.click("390 × 844 Can't finish: it ends 156 px past the bottom.")
  expect previews(tab) == ["390 × 844", "768 × 1024", "1440 × 900"]
  expect scrolls(tab)[0] == 3335 and bottoms(tab)[0] == 3335
  expect tab.texts(css(".track.selected .name")) == ["Come and go"]
  expect tab.texts(css("aside .badge")) == ["7"] and other_count(tab) == "22 problems"
  expect other_problems(tab).count(line => line.starts_with("375 × 667")) == 3

  tab.press("ctrl+z")
  expect tab.texts(css("aside .badge")) == ["6"] and other_count(tab) == "23 problems"
}

// Fourteen lines are too tall for a phone on its side, and for nothing else.
test "a problem on one other size keeps the story from being said to work" {
  tab = open_story(Story { blocks: [paragraph(1, 14)] })
  expect other_problems(tab) == ["844 × 390 by 114 px"] and not is_said_to_work(tab)
  tab.click(css(".size-problem"))
  expect previews(tab) == ["375 × 667", "844 × 390", "1440 × 900"]
  expect tab.texts(css(".problem"))
    == ["Tablet Never fully visible: it's 114 px taller than the screen."]
  expect other_count(tab) == "No problems" and not is_said_to_work(tab)
}

fn shows_no_answer(tab: BrowserTab) -> Bool {
  tab.texts(css(".other-sizes .count")) == ["Checking…"]
    and tab.count(css(".size-problem, .all-clear")) == 0
}

test "the other sizes wait for a pause in the typing, and show no earlier answer meanwhile" {
  set_time_limit(120s)
  (before, after, answer) = each((1, 14, "1 problem"), (14, 1, "No problems"))
  tab = open_story(Story { blocks: [paragraph(1, before)] })
  expect is_said_to_work(tab) == (before == 1)
  select_row(tab, 1)
  for lines in [2, 3, 4, after] {
    tab.type("Text", "Line\n".repeat(lines))
    wait(200ms)
    expect tab.texts(css("aside .others")) == ["…"]
  }

  open_problems(tab)
  expect shows_no_answer(tab)
  tab.click("Export")
  expect tab.texts(css("dialog header .badge")) == ["Checking…"]
  expect other_count(tab) == answer
  expect tab.texts(css("dialog header .badge")).join("")
    == if after == 1 { "" } else { "1 problem left" }
}

test "an answer that another tab's change has overtaken isn't shown" {
  tab = open_story(Story { blocks: [paragraph(1, 1)] })
  expect is_said_to_work(tab)
  tab.store(:unsent, "story", json.encode(Story { blocks: [paragraph(1, 2)] }))

  // By now, the worker has begun on that story.
  wait(pause + 5ms)
  tab.store(:unsent, "story", json.encode(Story { blocks: [paragraph(1, 14)] }))
  wait(100ms)
  expect shows_no_answer(tab)
  expect other_count(tab) == "1 problem"
}
