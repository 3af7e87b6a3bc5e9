import json
import test_tabs { open_blank_tab, open_tab }
import ../driving { pick, row_names }
import ../rules/fixtures { space }

with test_tabs

const one_space = Story { blocks: [space(1, 5)] }

// A test can't kill the browser, but only this area outlasts that.
test "the story is kept where a crash can't take it" {
  tab = open_tab("/")
  pick(tab, "Add block", "Heading")
  expect tab.stored(:unsent, "story")?.contains("A new heading") == true
}

test "a story that an earlier version kept is carried on" {
  tab = open_blank_tab()
  tab.store(:local, "story", json.encode(one_space))
  tab.visit("/")
  expect row_names(tab) == ["Space"]
  pick(tab, "Add block", "Heading")
  tab.reload()
  expect row_names(tab) == ["Space", "A new heading"]
}

// A tab that's frozen in the background doesn't hear what other tabs save.
test "a tab that missed another's save doesn't erase it" {
  tab = open_tab("/")
  pick(tab, "Add block", "Quote")
  tab.store(:unsent, "story", json.encode(one_space), is_heard: false)
  if each(true, false) {
    pick(tab, "Add block", "Heading")
    expect row_names(tab) == ["Space", "A new heading"]
  } else {
    tab.click("Undo")
    expect row_names(tab) == ["Space"]
  }

  for _ in 0..2 { tab.press("ctrl+z") }
  tab.reload()
  expect row_names(tab) == ["Space"]
}

test "the browser asks before closing on changes that couldn't be saved" {
  tab = open_tab("/")
  tab.set_storage_full(true)
  pick(tab, "Add block", "Heading")
  is_still_full = each(true, false)
  tab.set_storage_full(is_still_full)
  pick(tab, "Add block", "Quote")
  tab.reload()
  expect tab.browser_messages().has("Leave site?") == is_still_full
  expect row_names(tab).has("A new heading") == not is_still_full
}

test "Undo and Redo work whether or not the story can be saved" {
  tab = open_tab("/")
  before = row_names(tab)
  tab.set_storage_full(each(true, false))
  for kind in ["Heading", "Picture"] { pick(tab, "Add block", kind) }
  for keys in ["ctrl+z", "ctrl+z", "ctrl+shift+z"] { tab.press(keys) }
  expect row_names(tab) == before + ["A new heading"]
  tab.set_storage_full(false)
  tab.click("Undo")
  tab.reload()
  expect row_names(tab) == before
}
