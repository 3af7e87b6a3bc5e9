import test_tabs { css, open_tab }
import ../driving { drawn, scrolls, select_row }

with test_tabs

const chips = ".keyframes button"

test "a keyframe is added at the playhead, and the previews follow its sliders" {
  tab = open_tab("/")
  select_row(tab, 11)
  tab.click("Add at 50%")
  expect tab.texts(css(chips)) == ["0%", "50%", "100%"]

  // With a slow end, three quarters of the fade are over by its middle.
  expect tab.value("Opacity") == "25"
  tab.click(css(chips, text: "100%"))
  tab.type("Opacity", "40")
  tab.type("Across", "-20")
  tab.type("Down", "100")
  tab.type("Scale", "200")
  tab.type("Wiped", "30")

  // The title is 243 by 110, and would be at 66, -110 with no effect.
  expect drawn(tab, "phone", 1, "transform") == "translate(-130.5 502) scale(2)"
  expect drawn(tab, "phone", 1, "opacity") == "0.4"
  expect drawn(tab, "phone", 1, "style").contains(" 30% ")
}

test "only an inner keyframe can be removed, and Redo can take the selected one away" {
  tab = open_tab("/")
  select_row(tab, 16)
  expect tab.is_disabled("Remove keyframe")
  tab.click(css(chips, text: "35%"))
  tab.click("Remove keyframe")
  expect tab.texts(css(chips)) == ["0%", "70%", "100%"]
  tab.click("Undo")
  tab.click(css(chips, text: "100%"))
  tab.click("Redo")
  expect tab.value("Scale") == "130"
}

test "the sliders show a keyframe's pose, and moving one scrolls to that keyframe" {
  tab = open_tab("/")
  select_row(tab, 13)
  expect tab.texts(css(".percent"))[..5] == ["0%", "0%", "8%", "100%", "0%"]
  tab.type("Opacity", "10")

  // The paragraph is at 872, and starts to fade as it comes onto a screen of 667.
  expect scrolls(tab)[0] == 205 and drawn(tab, "phone", 3, "opacity") == "0.1"
}

test "a keyframe is offered at the playhead of the timeline's screen" {
  tab = open_tab("/")
  tab.press("3")
  select_row(tab, 16)
  tab.press_in("Desktop preview", "down")

  // The effect is 1,476 pixels long there, so 40 more is nearly 3% of it.
  expect tab.is_visible("Add at 53%")
}
