import test_tabs { BrowserTab, css, open_tab, wait }
import ../driving { bar, pick, ranges, scrolls, select_row }

with test_tabs

// Picks up the title's effect, which runs from 23 to 166, and carries it right by its own length.
fn carry(tab: BrowserTab) {
  lane = css("#row-11 .lane")
  held = tab.bounding_box(css("#row-11 .bar"))
  x = held.x + held.width / 2.0 - tab.bounding_box(lane).x
  tab.point_at(lane, x, 12.0)
  tab.pointer_down()
  tab.point_at(lane, x + 10.0, 12.0)
  tab.point_at(lane, x + held.width, 12.0)
  wait(50ms)
  expect bar(tab, 1, ".bar") == "Plays from 166 to 309 px"
}

test "a drag moves the effect on every screen, and is one step of Undo" {
  tab = open_tab("/")
  carry(tab)
  tab.pointer_up()
  tab.click("Edit")
  expect ranges(tab) == ["166 → 309", "168 → 300", "210 → 381"]
  tab.click("Undo")
  expect ranges(tab)[0] == "23 → 166" and tab.is_disabled("Undo")
}

test "Escape cancels a drag" {
  tab = open_tab("/")
  carry(tab)
  tab.press("escape")
  tab.pointer_up()
  expect bar(tab, 1, ".bar") == "Plays from 23 to 166 px" and tab.is_disabled("Undo")
}

test "another tab's change cancels a drag" {
  (other, tab) = (open_tab("/"), open_tab("/"))
  carry(tab)
  pick(other, "Add block", "Heading")
  tab.point_at(css("#row-11 .lane"), 300.0, 12.0)
  tab.pointer_up()
  expect bar(tab, 1, ".bar") == "Plays from 23 to 166 px"
}

test "the arrow keys move a keyframe" {
  tab = open_tab("/")
  tab.press_in(css("#row-11 [aria-label='Keyframe at 100%']"), "right")
  tab.press("right")
  expect bar(tab, 1, ".bar") == "Plays from 23 to 186 px"
}

test "a keyframe is drawn where it's dragged to" {
  tab = open_tab("/")
  select_row(tab, 16)
  (lane, effect) = (css("#row-16 .lane"), tab.bounding_box(css("#row-16 .bar")))
  left = effect.x - tab.bounding_box(lane).x
  tab.point_at(lane, left + effect.width * 0.35, 12.0)
  tab.pointer_down()
  tab.point_at(lane, left + effect.width * 0.505, 12.0)
  tab.pointer_up()
  diamond = tab.bounding_box("Keyframe at 50%")
  expect (diamond.x + diamond.width / 2.0 - effect.x - effect.width / 2.0).abs() < 1.0
}

test "the left arrow moves a whole effect, or just the keyframe that has the focus" {
  tab = open_tab("/")
  tab.press_in(css("#row-11 .bar"), "left")
  expect bar(tab, 1, ".bar") == "Plays from 13 to 156 px"
  tab.press_in(css("#row-11 [aria-label='Keyframe at 100%']"), "left")
  expect bar(tab, 1, ".bar") == "Plays from 13 to 146 px"
}

test "a click on a keyframe scrolls to it, and one on its bar doesn't scroll" {
  tab = open_tab("/")
  tab.click(css("#row-12 .bar"))
  expect tab.value("Effect name") == "Zoom in" and scrolls(tab) == [0, 0, 0]
  tab.click(css("#row-12 [aria-label='Keyframe at 100%']"))
  expect scrolls(tab)[0] == 319
  expect tab.count(css(".diamond[aria-pressed='true']")) == 1
  expect tab.name_of(css("#row-12 [aria-pressed='true']")) == "Keyframe at 100%"
}

test "a bar is marked on just the screens where its effect fails" {
  tab = open_tab("/")
  expect tab.count(css(".effect.troubled")) == 1 and tab.count(css("#row-18 .troubled")) == 1
  tab.press("3")
  expect tab.count(css(".effect.troubled")) == 0
}
