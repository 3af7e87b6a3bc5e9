import test_tabs { BrowserTab, css, open_tab }
import ../driving { bar }

with test_tabs

fn phone_box(tab: BrowserTab) -> Text? { tab.attribute(css(".preview-phone .viewport"), "viewBox") }

test "a screen is resized, and its anchors follow" {
  tab = open_tab("/")
  tab.click("Phone size")
  tab.type("Screen height", "1000")
  expect bar(tab, 1, ".bar") == "Plays from 6 to 166 px"
  tab.type("Screen width", "9")
  expect phone_box(tab) == "0 0 375 1000"
  tab.click("Small phone")
  tab.click("Rotate")
  expect phone_box(tab) == "0 0 568 320" and tab.value("Screen width") == "568"
}
