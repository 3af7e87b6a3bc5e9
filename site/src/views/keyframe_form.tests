import test_tabs { css, open_tab }
import ../driving { drawn, select_row }

with test_tabs

const chips = ".keyframes button"

test "a keyframe is added at the playhead, and the previews follow its sliders" {
  tab = open_tab("/")
  select_row(tab, 11)
  tab.click("Add at 50%")
  expect tab.texts(css(chips)) == ["0%", "50%", "100%"]

  // With a slow end, three quarters of the fade are over by its middle.
  expect tab.value("Opacity") == "25"
  tab.click(css(chips, text: "100%"))
  tab.type("Opacity", "40")
  tab.type("Across", "-20")
  tab.type("Down", "100")
  tab.type("Scale", "200")
  tab.type("Wiped", "30")

  // The title is 243 by 110, and would be at 66, -110 with no effect.
  expect drawn(tab, "phone", 1, "transform") == "translate(-130.5 502) scale(2)"
  expect drawn(tab, "phone", 1, "opacity") == "0.4"
  expect drawn(tab, "phone", 1, "style").contains(" 30% ")
}

test "only an inner keyframe can be removed, and Redo can take the selected one away" {
  tab = open_tab("/")
  select_row(tab, 16)
  expect tab.is_disabled("Remove keyframe")
  tab.click(css(chips, text: "35%"))
  tab.click("Remove keyframe")
  expect tab.texts(css(chips)) == ["0%", "70%", "100%"]
  tab.click("Undo")
  tab.click(css(chips, text: "100%"))
  tab.click("Redo")
  expect tab.value("Scale") == "130"
}
