import test_tabs { open_tab }
import ../driving { bar, row_names, select_row }

with test_tabs

test "the keys delete, undo, switch screens and show help" {
  tab = open_tab("/")
  before = row_names(tab)
  select_row(tab, 1)
  tab.press("delete")
  expect row_names(tab) == before[2..]
  tab.press("ctrl+z")
  tab.press("3")
  expect bar(tab, 1, ".bar") == "Plays from 67 to 238 px"
  tab.press("?")
  expect tab.is_visible("Play or pause")
}

test "typing in a field sets off no shortcut" {
  tab = open_tab("/")
  select_row(tab, 1)
  tab.type("Text", "p?")
  tab.press("delete")
  expect row_names(tab)[0] == "p?" and tab.is_visible("Play")
}
