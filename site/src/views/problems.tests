import test_tabs { css, open_tab }
import ../driving { bar, bottoms, open_story, positions, scrolls }
import ../rules/fixtures { fade, large, paragraph, pinned_story, small, space }
import ../rules/screens { Screens, px }
import ../rules/story { Anchor, Block, Pin, Story }

with test_tabs

// The last effect needs 12% of the screen below its block. That's 80 pixels on the phone, which has
// 56, and 123 on the tablet, which has 76.
const on_phone = "Phone Can't finish: it ends 24 px past the bottom."
const on_tablet = "Tablet Can't finish: it ends 47 px past the bottom."

test "an effect that can't finish is reported for each screen where it can't" {
  tab = open_tab("/")
  expect tab.texts(css(".verdict")) == ["3 problems", "3 problems", "Works"]
  expect tab.texts(css("aside .badge")) == ["6"]
  expect tab.texts(css(".report h2")) == [
    "“The night of the great storm, t…",
    "Come and go · Then, morning",
    "Last call · Climb the steps yourself. Open M…",
    "Climb the steps yourself. Open M…",
  ]
  expect tab.texts(css(".report:nth-child(3) .problem")) == [on_phone, on_tablet]
  expect tab.texts(css(".report:nth-child(1) .problem"))
    == ["Phone Never fully visible: it's faded or wiped whenever it's all on screen."]
}

test "picking a problem shows it on its screen" {
  tab = open_tab("/")
  tab.click(css(".problem", text: on_tablet))
  expect positions(tab)[1] == "4,124 / 4,124"
  expect bar(tab, 8, ".bar").ends_with("to 4,171 px")
  expect tab.texts(css(".track.selected .name")) == ["Last call"]
}

test "two fixes make the sample work everywhere" {
  tab = open_tab("/")
  tab.double_click(css(".report:first-child header button"))
  expect tab.texts(css(".verdict")) == ["2 problems", "3 problems", "Works"]
  tab.click("Fix Come and go · Then, morning")
  expect tab.texts(css(".verdict")) == ["Works", "Works", "Works"]
  expect tab.is_visible("It works on all three screens")
  tab.click("Undo")
  expect tab.texts(css("aside .badge")) == ["5"]
}

test "a problem on the desktop alone is listed, counted and fixed" {
  tab = open_story(Story {
    ..pinned_story(),
    screens: Screens { phone: large, tablet: large, desktop: small },
  })

  expect tab.texts(css(".problem")) == ["Desktop Can't finish: it ends 88 px past the bottom."]
  expect tab.texts(css(".verdict")) == ["Works", "Works", "1 problem"]
  expect tab.texts(css("aside .badge.danger")) == ["1"]
  tab.click("Fix Fade · Space")
  expect tab.has_text(css(".toast"), "Added 15 vh of space at the end.")
  expect tab.texts(css("aside .badge:not(.danger)")) == ["0"]
}

test "a block's two problems and its effects' are each listed for every screen" {
  tall = Block {
    ..paragraph(1, 40),
    effects: [fade(8, Anchor { event: :page_top, offset: px(-9) }, :after(px(9)))],
  }

  last = Block {
    ..paragraph(2, 1),
    pin: Pin { edge: :top, distance: px(10) },
    effects: [fade(9, Anchor { event: :page_bottom }, :after(px(5)))],
  }

  tab = open_story(Story { blocks: [tall, last] })
  kinds = ["Never plays", "Never fully visible", "Can't finish"]
  devices = ["Phone", "Tablet", "Desktop"]
  expect tab.texts(css(".problem")).map(line => "{line.cut(':').0}")
    == kinds.flat_map(kind => devices.map(device => "{device} {kind}"))
      + devices.flat_map(device => ["{device} Never fully visible", "{device} Stays pinned"])
}

test "picking a stuck pin scrolls to the bottom" {
  last = Block { ..space(2, 100), pin: Pin { distance: px(900) } }
  tab = open_story(Story { blocks: [space(1, 2000), last] })
  tab.click(css(".problem", showing: "Desktop"))
  expect scrolls(tab) == bottoms(tab)
}

test "when nothing fixes a problem, Fix says so and changes nothing" {
  tab = open_story(Story { blocks: [paragraph(1, 40)] })
  tab.click(css(".report header button"))
  expect tab.has_text(css(".toast"), "No small change solves this")
  expect tab.is_disabled("Undo") and tab.value("Style") == "paragraph"
}
