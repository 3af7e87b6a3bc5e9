import json
import test_tabs { BrowserTab, becomes_true, css, open_tab, wait }
import ../driving { comes_to_show_photo, drop_photo, open_story, pick, positions, row_names }
import ../rules/fixtures { pinned_story }
import ../rules/story { Block, Picture }

with test_tabs

fn open_file(tab: BrowserTab, contents: [u8]) {
  tab.add_file("story.json", "application/json", contents)
  tab.click("Story")
  tab.type(css(".choices input[type=file]"), "story.json")
}

fn file_of(saved: Story) -> Text { "\{\"story\":{json.encode(saved)}}" }

test "a story goes to another browser in a file, with its photo" {
  tab = open_tab("/")
  drop_photo(tab)
  expect comes_to_show_photo(tab)
  tab.type("Name", "My photo")
  tab.click("Story")
  tab.click("Save to a file")

  other = open_tab("/", browser: "laptop")
  open_file(other, tab.downloads()[0].body)
  expect comes_to_show_photo(other) and row_names(other) == row_names(tab)
}

test "a file that isn't a story changes nothing" {
  tab = open_tab("/")
  negative_space = `{"story":{"blocks":[{"id":1,"content":{"space":{"amount":-5}}}]}}`
  open_file(tab, each("", "\{}", negative_space))
  expect becomes_true(5s, () => tab.has_text(css(".toast"), "That isn't a story"))
  expect tab.is_disabled("Undo")
}

test "an empty story can be played and exported, and Undo brings back the last one" {
  tab = open_tab("/")
  before = row_names(tab)
  tab.click("Story")
  tab.click("Start an empty story")
  tab.click("Play")
  wait(100ms)
  expect positions(tab) == ["0 / 0", "0 / 0", "0 / 0"] and tab.is_visible("Play")
  expect tab.has_text(css(".timeline"), "This story is empty.")
  tab.click("Export")
  expect tab.is_visible("There are no pins or effects to show.")
  tab.press("escape")
  tab.click("Undo")
  expect row_names(tab) == before
}

test "an empty story keeps the screens' sizes, and the sample comes back with its own" {
  tab = open_story(pinned_story())
  tab.click("Story")
  tab.click("Start an empty story")
  expect tab.texts(css("figcaption .size"))[0] == "375 × 600"
  tab.click("Story")
  tab.click("Load the sample")
  expect tab.texts(css("figcaption .size"))[0] == "375 × 667" and row_names(tab).size == 15
}

test "saving says how many photos the file is missing" {
  set_time_limit(120s)
  missing = each(0, 1, 2)
  var shown = sample.lighthouse()
  for i in 0..missing {
    shown.blocks.push(Block {
      id: 20 + i,
      content: :picture(Picture { name: "", source: :photo("gone {i}") }),
    })
  }

  tab = open_story(shown)
  drop_photo(tab)
  expect comes_to_show_photo(tab)
  tab.click("Story")
  tab.click("Save to a file")
  expect tab.downloads()[0].text().contains("data:image/")
  if missing == 0 {
    expect tab.count(css(".toast")) == 0
  } else {
    expect tab.texts(css(".toast")).any(words => words.contains("without {missing} of its photos"))
  }
}

const question = "Replace this story?"

fn choose(tab: BrowserTab, item: Str) {
  tab.click("Story")
  tab.click(item)
}

fn is_asking(tab: BrowserTab) -> Bool { tab.count(css("dialog"), showing: question) == 1 }

test "a story that's been worked on is only replaced once its designer says so" {
  tab = open_tab("/")
  pick(tab, "Add block", "Heading")
  choose(tab, "Start an empty story")
  expect is_asking(tab)
  expect tab.texts(css("dialog footer button")) == ["Cancel", "Save to a file", "Replace"]
  tab.press("escape")
  expect not is_asking(tab)
  tab.reload()
  expect row_names(tab).has("A new heading")

  choose(tab, "Start an empty story")
  tab.click("Save to a file")
  expect tab.downloads()[0].text().contains("A new heading") and is_asking(tab)
  tab.click("Replace")
  expect row_names(tab).is_empty() and not is_asking(tab)
  tab.click("Undo")
  expect row_names(tab).has("A new heading")
}

test "nothing is asked when nothing would be lost, and Cancel keeps the story and its Undo" {
  tab = open_tab("/")
  untouched = row_names(tab)
  choose(tab, "Start an empty story")
  expect row_names(tab).is_empty() and not is_asking(tab)
  choose(tab, "Load the sample")
  expect row_names(tab) == untouched and not is_asking(tab)

  pick(tab, "Add block", "Heading")
  open_file(tab, "\{}")
  expect becomes_true(5s, () => tab.has_text(css(".toasts"), "That isn't a story"))
  expect not is_asking(tab)
  open_file(tab, file_of(pinned_story()))
  expect becomes_true(5s, () => is_asking(tab))
  tab.click("Cancel")
  expect row_names(tab) == untouched + ["A new heading"] and not is_asking(tab)
  tab.click("Undo")
  expect row_names(tab) == untouched
  tab.click("Undo")
  expect row_names(tab).is_empty()
}
