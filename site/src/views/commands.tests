import test_tabs { open_tab }
import ../driving { bar, row_names, select_row }

with test_tabs

test "the keys delete, undo, switch screens and show help" {
  tab = open_tab("/")
  before = row_names(tab)
  select_row(tab, 1)
  tab.press("delete")
  expect row_names(tab) == before[2..]
  tab.press("ctrl+z")
  tab.press("3")
  expect bar(tab, 1, ".bar") == "Plays from 67 to 238 px"
  tab.press("?")
  expect tab.is_visible("Play or pause")
}

test "typing in a field sets off no shortcut" {
  tab = open_tab("/")
  select_row(tab, 1)
  tab.type("Text", "p?")
  tab.press("delete")
  expect row_names(tab)[0] == "p?" and tab.is_visible("Play")
}

test "the keys redo, show the tablet and play" {
  tab = open_tab("/")
  before = row_names(tab)
  select_row(tab, 8)
  for keys in ["delete", "ctrl+z", "ctrl+shift+z", "2", "p"] { tab.press(keys) }
  expect row_names(tab) == before[..before.size - 2]
  expect bar(tab, 1, ".bar") == "Plays from 25 to 157 px"
  expect tab.is_visible("Pause")
}
