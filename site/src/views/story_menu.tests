import json
import test_tabs { BrowserTab, becomes_true, css, open_tab, wait }
import ../driving {
  comes_to_show_photo, drop_photo, open_file, open_story, pick, positions, row_names,
}
import ../rules/changes { Change }
import ../rules/fixtures { gif_url, photo, pinned_story, small, space }

with test_tabs

fn file_of(saved: Story) -> Text { "\{\"story\":{json.encode(saved)}}" }

test "a story goes to another browser in a file, with its photo" {
  tab = open_tab("/")
  drop_photo(tab)
  expect comes_to_show_photo(tab)
  tab.type("Name", "My photo")
  tab.click("Story")
  tab.click("Save to a file")

  other = open_tab("/", browser: "laptop")
  open_file(other, tab.downloads()[0].body)
  expect comes_to_show_photo(other) and row_names(other) == row_names(tab)
}

test "a file that isn't a story changes nothing" {
  tab = open_tab("/")
  negative_space = `{"story":{"blocks":[{"id":1,"content":{"space":{"amount":-5}}}]}}`
  open_file(tab, each("", "\{}", negative_space))
  expect becomes_true(5s, () => tab.has_text(css(".toast"), "That isn't a story"))
  expect tab.is_disabled("Undo")
}

test "an empty story can be played and exported, and Undo brings back the last one" {
  tab = open_tab("/")
  before = row_names(tab)
  tab.click("Story")
  tab.click("Start an empty story")
  tab.click("Play")
  wait(100ms)
  expect positions(tab) == ["0 / 0", "0 / 0", "0 / 0"] and tab.is_visible("Play")
  expect tab.has_text(css(".timeline"), "This story is empty.")
  tab.click("Export")
  expect tab.is_visible("There are no pins or effects to show.")
  tab.press("escape")
  tab.click("Undo")
  expect row_names(tab) == before
}

test "an empty story keeps the screens' sizes, and the sample comes back with its own" {
  tab = open_story(pinned_story())
  tab.click("Story")
  tab.click("Start an empty story")
  tab.click("Replace")
  expect tab.texts(css("figcaption .size"))[0] == "375 × 600"
  tab.click("Story")
  tab.click("Load the sample")
  expect tab.texts(css("figcaption .size"))[0] == "375 × 667" and row_names(tab).size == 15
}

test "saving says how many photos the file is missing" {
  set_time_limit(120s)
  missing = each(0, 1, 2)
  var shown = sample.lighthouse()
  for i in 0..missing { shown.blocks.push(photo(20 + i, "gone {i}")) }

  tab = open_story(shown)
  drop_photo(tab)
  expect comes_to_show_photo(tab)
  tab.click("Story")
  tab.click("Save to a file")
  expect tab.downloads()[0].text().contains("data:image/")
  if missing == 0 {
    expect tab.count(css(".toast")) == 0
  } else {
    expect tab.texts(css(".toast")).any(words => words.contains("without {missing} of its photos"))
  }
}

const question = "Replace this story?"

fn choose(tab: BrowserTab, item: Str) {
  tab.click("Story")
  tab.click(item)
}

fn is_asking(tab: BrowserTab) -> Bool { tab.count(css("dialog"), showing: question) == 1 }

test "a story that's been worked on is only replaced once its designer says so" {
  tab = open_tab("/")
  pick(tab, "Add block", "Heading")
  choose(tab, "Start an empty story")
  expect is_asking(tab)
  expect tab.texts(css("dialog footer button")) == ["Cancel", "Save to a file", "Replace"]
  tab.press("escape")
  expect not is_asking(tab)
  tab.reload()
  expect row_names(tab).has("A new heading")

  choose(tab, "Start an empty story")
  tab.click("Save to a file")
  expect tab.downloads()[0].text().contains("A new heading") and is_asking(tab)
  tab.click("Replace")
  expect row_names(tab).is_empty() and not is_asking(tab)
  tab.click("Undo")
  expect row_names(tab).has("A new heading")
}

test "nothing is asked when nothing would be lost, and Cancel keeps the story and its Undo" {
  tab = open_tab("/")
  untouched = row_names(tab)
  choose(tab, "Start an empty story")
  expect row_names(tab).is_empty() and not is_asking(tab)
  choose(tab, "Load the sample")
  expect row_names(tab) == untouched and not is_asking(tab)

  pick(tab, "Add block", "Heading")
  open_file(tab, "\{}")
  expect becomes_true(5s, () => tab.has_text(css(".toasts"), "That isn't a story"))
  expect not is_asking(tab)
  open_file(tab, file_of(pinned_story()))
  expect becomes_true(5s, () => is_asking(tab))
  tab.click("Cancel")
  expect row_names(tab) == untouched + ["A new heading"] and not is_asking(tab)
  tab.click("Undo")
  expect row_names(tab) == untouched
  tab.click("Undo")
  expect row_names(tab).is_empty()
}

type Way = empty | sample | file

// Replaces the story from the menu, and gives the story that was asked for.
fn replace_by(tab: BrowserTab, way: Way, open: Story) -> Story {
  match way {
    :empty => {
      choose(tab, "Start an empty story")
      Story { screens: open.screens, sizes: open.sizes }
    }
    :sample => {
      choose(tab, "Load the sample")
      sample.lighthouse()
    }
    :file => {
      open_file(tab, file_of(pinned_story()))
      wait(1s)
      pinned_story()
    }
  }
}

fn kept(tab: BrowserTab) -> Story? { Story.read(try tab.stored(:unsent, "story")) }

// Each story, and the ways of replacing it that have to ask.
const starting_points: List<(Story, List<Way>)> = [
  (Story { screens: pinned_story().screens }, []),
  (sample.lighthouse(), []),
  (pinned_story(), [:empty, :sample]),
  (Story { blocks: [space(1, 0)] }, Way.all),
  (Change.set_pin(2, none).applied_to(sample.lighthouse()), Way.all),
  (Change.set_screen(:phone, small).applied_to(sample.lighthouse()), Way.all),
  (Change.set_sizes([small]).applied_to(sample.lighthouse()), Way.all),
]

test "every way of replacing a story asks exactly when work would be lost" {
  set_time_limit(240s)
  (open, asking) = starting_points[each(0..starting_points.size)]
  way = Way.all[each(0..Way.all.size)]
  tab = open_story(open)
  wanted = replace_by(tab, way, open)
  expect is_asking(tab) == asking.has(way)
  if asking.has(way) {
    expect kept(tab) == open
    tab.click("Replace")
  }

  expect kept(tab) == wanted
}

// A tab that's frozen in the background doesn't hear what other tabs save.
test "work that only another tab has seen is asked about, and saved" {
  tab = open_tab("/")
  work = Story { blocks: [space(1, 5)] }
  tab.store(:unsent, "story", json.encode(work), is_heard: false)
  _ = replace_by(tab, Way.all[each(0..Way.all.size)], work)
  expect is_asking(tab) and kept(tab) == work
  tab.click("Save to a file")
  expect tab.downloads()[0].text().contains(json.encode(work))
}

test "work that couldn't be stored is asked about, and saved" {
  set_time_limit(120s)
  tab = if each(true, false) { open_tab("/") } else { open_story(sample.lighthouse()) }
  tab.set_storage_full(true)
  pick(tab, "Add block", "Heading")
  _ = replace_by(tab, Way.all[each(0..Way.all.size)], sample.lighthouse())
  expect is_asking(tab) and row_names(tab).has("A new heading")
  tab.click("Save to a file")
  expect tab.downloads()[0].text().contains("A new heading")
}

test "no key but Replace's changes the story while the question is open" {
  tab = open_tab("/")
  pick(tab, "Add block", "Heading")
  before = kept(tab)
  choose(tab, "Load the sample")
  expect is_asking(tab)
  tab.press(each("enter", "space", "escape", "delete", "ctrl+z"))
  expect kept(tab) == before
}

test "a file that gives the open story isn't asked about, though it names a lost anchor" {
  var lost = pinned_story()
  lost.blocks[1].effects[0].start.block = 77
  tab = open_story(pinned_story())
  open_file(tab, file_of(lost))
  wait(1s)
  expect not is_asking(tab) and kept(tab) == pinned_story()
}

test "a file's photos are only taken in once its story is" {
  shown = Story { blocks: [photo(2, "red")] }
  photos = "\{\"red\":\"{gif_url}\"}"
  tab = open_story(Story { blocks: shown.blocks + [space(3, 5)] })
  open_file(tab, "\{\"story\":{json.encode(shown)},\"photos\":{photos}}")
  expect becomes_true(5s, () => is_asking(tab))
  answer = each("Replace", "Cancel")
  tab.click(answer)
  expect comes_to_show_photo(tab) == (answer == "Replace")
}
