import test_tabs { TabStorageArea, css, open_tab }
import ../driving { pick, row_names, select_row }

with test_tabs

test "a block goes after the selected one, and survives a reload" {
  tab = open_tab("/")
  select_row(tab, 11)
  pick(tab, "Add block", "Heading")
  tab.reload()
  expect row_names(tab)[..4]
    == ["The Last Lighthouse", "Fade away", "A new heading", "Skerry Point"]
}

test "a change can be undone and redone" {
  tab = open_tab("/")
  before = row_names(tab)
  pick(tab, "Add block", "Picture")
  pick(tab, "Add block", "Empty space")
  tab.click("Undo")
  tab.click("Undo")
  expect row_names(tab) == before and tab.is_disabled("Undo")
  tab.click("Redo")
  expect row_names(tab) == before + ["A new picture"]
}

test "two tabs keep each other's work" {
  (first, second) = (open_tab("/"), open_tab("/"))
  before = row_names(first)
  pick(first, "Add block", "Heading")
  pick(second, "Add block", "Picture")
  expect row_names(first) == before + ["A new heading", "A new picture"]
  expect first.is_disabled("Undo")
}

test "a damaged story is reported" {
  block = `{"id":1,"content":{"space":{"amount":5}}}`
  area = each(TabStorageArea.unsent, TabStorageArea.local)
  tab = open_tab("/")
  tab.store(area, "story", "\{\"blocks\":[{block}]}")
  tab.reload()
  expect row_names(tab) == ["Space"]
  tab.store(area, "story", "\{\"blocks\":[{block},{block}]}")
  expect tab.has_text(css(".toast"), "couldn't be read")
}

test "new text has the style that was picked" {
  tab = open_tab("/")
  pick(tab, "Add block", "Quote")
  expect tab.value("Style") == "quote"
}
