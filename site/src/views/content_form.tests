import test_tabs { becomes_true, css, open_tab }
import ../driving { comes_to_show_photo, drop_photo, select_row }

with test_tabs

test "a photo shows in every preview, and survives a reload" {
  tab = open_tab("/")
  drop_photo(tab)
  expect comes_to_show_photo(tab)
  tab.reload()
  expect comes_to_show_photo(tab)
}

test "a photo comes back with its block, and shows in another tab" {
  (tab, second) = (open_tab("/"), open_tab("/"))
  drop_photo(tab)
  expect comes_to_show_photo(tab) and comes_to_show_photo(second)
  expect comes_to_show_photo(open_tab("/"))

  select_row(tab, 2)
  tab.press("delete")
  expect tab.count(css("[data-block='2']")) == 0
  tab.click("Undo")
  expect comes_to_show_photo(tab) and comes_to_show_photo(second)
}

test "a file that isn't a picture changes nothing" {
  tab = open_tab("/")
  tab.add_file("notes.png", "image/png", "hello")
  select_row(tab, 2)
  tab.drop_files(css(".drop"), ["notes.png"])
  expect becomes_true(5s, () => tab.has_text(css(".toast"), "couldn't be read as a picture"))
  expect tab.is_disabled("Undo")
}
