import test_tabs { css, open_tab }
import ../driving { bar, positions }

with test_tabs

// The last effect needs 12% of the screen below its block. That's 80 pixels on the phone, which has
// 56, and 123 on the tablet, which has 76.
const on_phone = "Phone Can't finish: it ends 24 px past the bottom."
const on_tablet = "Tablet Can't finish: it ends 47 px past the bottom."

test "an effect that can't finish is reported for each screen where it can't" {
  tab = open_tab("/")
  expect tab.texts(css(".verdict")) == ["3 problems", "3 problems", "Works"]
  expect tab.texts(css("aside .badge")) == ["6"]
  expect tab.texts(css(".report h2")) == [
    "“The night of the great storm, t…",
    "Come and go · Then, morning",
    "Last call · Climb the steps yourself. Open M…",
    "Climb the steps yourself. Open M…",
  ]
  expect tab.texts(css(".report:nth-child(3) .problem")) == [on_phone, on_tablet]
  expect tab.texts(css(".report:nth-child(1) .problem"))
    == ["Phone Never fully visible: it's faded or wiped whenever it's all on screen."]
}

test "picking a problem shows it on its screen" {
  tab = open_tab("/")
  tab.click(css(".problem", text: on_tablet))
  expect positions(tab)[1] == "4,124 / 4,124"
  expect bar(tab, 8, ".bar").ends_with("to 4,171 px")
  expect tab.texts(css(".track.selected .name")) == ["Last call"]
}

test "two fixes make the sample work everywhere" {
  tab = open_tab("/")
  tab.double_click(css(".report:first-child header button"))
  expect tab.texts(css(".verdict")) == ["2 problems", "3 problems", "Works"]
  tab.click("Fix Come and go · Then, morning")
  expect tab.texts(css(".verdict")) == ["Works", "Works", "Works"]
  expect tab.is_visible("It works on all three screens")
  tab.click("Undo")
  expect tab.texts(css("aside .badge")) == ["5"]
}
