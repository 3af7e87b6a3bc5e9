import test_tabs { BrowserTab, css, open_tab }
import ../driving { open_story, other_count, row_names }
import ../rules/fixtures { space }
import ../rules/story { Story }

with test_tabs

fn chips(tab: BrowserTab) -> List<Text> {
  tab.texts(css(".chip")).map(chip => "{chip.strip_suffix(" ×") else panic("it has a button")}")
}

fn enter(tab: BrowserTab, size: Str) {
  tab.type(css("#sizes"), size)
  tab.press("enter")
}

fn advice_shown(tab: BrowserTab) -> Text { tab.texts(css(".other-sizes p.danger")).join("") }

test "a size is removed and another added, and the list is saved and follows Undo" {
  set_time_limit(120s)
  tab = open_tab("/")
  usual = usual_sizes.map(size => size.label())
  tab.click("Edit sizes")
  expect chips(tab) == usual
  tab.click("Remove: 2560 × 1440")
  expect chips(tab) == usual[..11] and other_count(tab) == "20 problems"
  enter(tab, "2560x1441")
  expect chips(tab) == usual[..11] + ["2560 × 1441"] and other_count(tab) == "23 problems"
  tab.click("Undo")

  tab.reload()
  tab.click("Edit sizes")
  expect chips(tab) == usual[..11]
}

test "a repeat or a size beyond the limits adds nothing" {
  tab = open_tab("/")
  tab.click("Edit sizes")
  enter(tab, "390 × 844")
  enter(tab, "390x844")
  expect advice_shown(tab) == "390 × 844 is already in the list."
  enter(tab, "200 × 500")
  expect advice_shown(tab).starts_with("“200 × 500” wasn't added.")
  expect chips(tab).size == 12 and tab.is_disabled("Undo")
}

test "sizes can be pasted, up to 24" {
  tab = open_tab("/")
  tab.click("Edit sizes")
  tab.paste(css("#sizes"), List.filled_by(13, i => "{500 + i}x700\n").join(""))
  expect chips(tab).size == 24 and chips(tab).last() == "511 × 700"
  expect advice_shown(tab) == "The list holds 24 sizes. Remove one to add another."
}

test "a size can be corrected, and stays as it was if that's refused" {
  tab = open_story(Story { sizes: [Screen { width: 500, height: 700 }] })
  tab.click("Edit sizes")
  for (typed, kept) in [("50x700", "500 × 700"), ("501x700", "501 × 700")] {
    tab.press_in(css("#sizes"), "backspace")
    enter(tab, typed)
    expect chips(tab) == [kept]
  }
}

test "Delete on a size leaves the selected block alone" {
  tab = open_tab("/")
  before = row_names(tab)
  tab.click(css(".report:first-child .problem"))
  tab.click("Edit sizes")
  tab.press_in("Remove: 320 × 568", "delete")
  expect row_names(tab) == before and chips(tab).size == 11
}

test "an empty story keeps the list" {
  tab = open_story(Story { blocks: [space(1, 5)], sizes: [Screen { width: 500, height: 700 }] })
  for control in ["Story", "Start an empty story", "Replace", "Edit sizes"] { tab.click(control) }
  expect row_names(tab).is_empty() and chips(tab) == ["500 × 700"]
}
