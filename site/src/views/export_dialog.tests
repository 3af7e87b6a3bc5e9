import test_tabs { css, open_tab, role }

with test_tabs

test "the table and the downloads have the same ranges as the timeline" {
  tab = open_tab("/")
  tab.click("Export")
  expect tab.is_visible("6 problems left")
  expect tab.texts(css("tbody tr", showing: "Fade away"))[0]
    == "Fade away The Last Lighthouse Phone 23 166 0"
  tab.click("Download CSV")
  tab.click(role(:tab, "JSON"))
  expect tab.has_text(css("dialog"), `"max_scroll": 3044`)
  tab.click("Download JSON")

  files = tab.downloads()
  expect files.map(file => file.name) == ["scroll-ranges.csv", "scroll-ranges.json"]

  // There's a header, and 3 pins and 7 effects for each screen.
  expect files[0].text().lines().size == 31
  expect files[0].text().lines()[21] == "Desktop,1,The Last Lighthouse,11,Fade away,67,238,0"
  expect files[1].text().contains(`"past_bottom": 47`)
}

test "the stylesheet is downloaded" {
  tab = open_tab("/")
  tab.click("Export")
  tab.click(role(:tab, "CSS"))
  tab.click("Download CSS")
  expect tab.downloads()[0].text().contains("animation-range: 23px 166px;")
}
