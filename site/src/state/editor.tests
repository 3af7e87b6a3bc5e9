import test_tabs { open_tab }
import ../driving { pick }

with test_tabs

// A test can't kill the browser, but only this area outlasts that.
test "the story is kept where a crash can't take it" {
  tab = open_tab("/")
  pick(tab, "Add block", "Heading")
  expect tab.stored(:unsent, "story")?.contains("A new heading") == true
}
