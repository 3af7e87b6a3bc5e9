import test_tabs { BrowserTab, css, open_tab }
import ../driving { bar }

with test_tabs

fn phone_box(tab: BrowserTab) -> Text? { tab.attribute(css(".preview-phone .viewport"), "viewBox") }

test "a screen is resized, and its anchors follow" {
  tab = open_tab("/")
  tab.click("Phone size")
  tab.type("Screen height", "1000")
  expect bar(tab, 1, ".bar") == "Plays from 6 to 166 px"
  tab.type("Screen width", "9")
  expect phone_box(tab) == "0 0 375 1000"
  tab.click("Small phone")
  tab.click("Rotate")
  expect phone_box(tab) == "0 0 568 320" and tab.value("Screen width") == "568"
}

test "only the chosen screen takes a new width" {
  tab = open_tab("/")
  tab.click("Tablet size")
  tab.type("Screen width", "800")
  expect tab.texts(css("figcaption .size")) == ["375 × 667", "800 × 1024", "1440 × 900"]
}
