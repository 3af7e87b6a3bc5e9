import test_tabs { BrowserTab, css, open_tab, role, wait }
import ../driving { comes_to_show_photo, drop_photo, is_said_to_work, open_story, other_count }
import ../rules/fixtures { photo, pinned_story }
import ../rules/previews { previews_of }
import ../rules/ranges { to_csv, to_json }
import ../rules/sample
import ../rules/story { Story }
import ../rules/stylesheet { to_css }

with test_tabs

test "the table and the downloads have the same ranges as the timeline" {
  tab = open_tab("/")
  expect other_count(tab) == "23 problems"
  tab.click("Export")
  expect tab.is_visible("29 problems left")
  expect tab.texts(css("tbody tr", showing: "Fade away"))[0]
    == "Fade away The Last Lighthouse Phone 23 166 0"
  tab.click("Download CSV")
  tab.click(role(:tab, "JSON"))
  expect tab.has_text(css("dialog"), `"max_scroll": 3044`)
  tab.click("Download JSON")

  files = tab.downloads()
  expect files.map(file => file.name) == ["scroll-ranges.csv", "scroll-ranges.json"]

  // There's a header, and 3 pins and 7 effects for each screen.
  expect files[0].text().lines().size == 31
  expect files[0].text().lines()[21] == "Desktop,1,The Last Lighthouse,11,Fade away,67,238,0"
  expect files[1].text().contains(`"past_bottom": 47`)
}

test "the stylesheet is downloaded" {
  tab = open_tab("/")
  tab.click("Export")
  tab.click(role(:tab, "CSS"))
  tab.click("Download CSS")
  expect tab.downloads()[0].text().contains("animation-range: 23px 166px;")
}

test "the table has each pin and effect once for each screen" {
  tab = open_story(Story { ..pinned_story(), sizes: [] })
  expect other_count(tab) == "No problems"
  tab.click("Export")
  expect tab.is_visible("1 problem left")
  expect tab.texts(css("thead th"))
    == ["Range", "Block", "Screen", "Start", "End", "Past the bottom"]
  expect tab.texts(css("tbody tr")) == [
    "Pin Space Phone 912 1212 0",
    "Fade Space Phone 912 2212 88",
    "Pin Space Tablet 824 1324 0",
    "Fade Space Tablet 824 2124 0",
    "Pin Space Desktop 824 1324 0",
    "Fade Space Desktop 824 2124 0",
  ]
}

test "each download is the whole export of the open story" {
  tab = open_story(pinned_story())
  tab.click("Export")
  tab.click("Download CSV")
  for format in ["JSON", "CSS"] {
    tab.click(role(:tab, format))
    tab.click("Download {format}")
  }

  previews = previews_of(pinned_story())
  expect tab.downloads().map(file => file.text())
    == [to_csv(previews), to_json(pinned_story(), previews), to_css(pinned_story(), previews)]
}

test "Download can be clicked straight after two fixes" {
  set_time_limit(120s)
  tab = open_tab("/")
  tab.resize(1280, 800)
  expect tab.texts(css("aside .badge")) == ["6"]
  for _ in 0..2 {
    wait(1s)
    tab.click(css(".report:first-child header button"))
  }

  expect is_said_to_work(tab)
  tab.click("Export")
  expect tab.count(css(".toast")) == 2
  expect tab.bounding_box(css(".toast", showing: "Added 27 vh")).y
    < tab.bounding_box(css(".toast", showing: "Slide in")).y

  button = tab.bounding_box("Download CSV")
  tab.point_at("Download CSV", button.width / 2.0, button.height / 2.0)
  tab.pointer_down()
  tab.pointer_up()
  expect tab.downloads().map(file => file.name) == ["scroll-ranges.csv"]
}

fn download_page(tab: BrowserTab) {
  tab.click("Export")
  tab.click(role(:tab, "Page"))
  tab.click("Download page")
}

test "the page is downloaded, whatever problems are left" {
  tab = open_tab("/")
  download_page(tab)
  expect tab.downloads().map(file => (file.name, file.text()))
    == [("story.html", to_page(sample.lighthouse(), Map()))]
}

test "the page holds a photo of the designer's own" {
  tab = open_tab("/")
  drop_photo(tab)
  expect comes_to_show_photo(tab)
  tab.type("Name", "Harbor")
  download_page(tab)
  expect tab.downloads()[0].text().contains("alt='Harbor' src='data:image/")
  expect tab.count(css("dialog .alert")) == 0
}

test "a missing photo refuses the page, and its block is named" {
  tab = open_story(Story { blocks: [photo(1, "gone", name: "Harbor")] })
  download_page(tab)
  expect tab.downloads().is_empty()
  expect tab.has_text(css("dialog .alert"), "doesn't have the photo for “Harbor”.")
}
