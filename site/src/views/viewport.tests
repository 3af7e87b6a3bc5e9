import test_tabs { css, open_tab }
import ../driving { expect_box, is_near, open_story }
import ../rules/screens { Screens }
import ../rules/story { Block, Picture, Story, Words }

with test_tabs

test "each line of a heading is centered in its share of the block" {
  tab = open_tab("/")

  // The title is 243 wide, in two lines of 55.
  for (words, y) in [("The Last", "27"), ("Lighthouse", "82")] {
    line = css(".preview-phone text", text: words)
    expect tab.attribute(line, "x") == "121" and tab.attribute(line, "y") == y
    expect tab.attribute(line, "text-anchor") == "middle"
  }
}

test "a picture fills its slot, and so does a photo that's missing" {
  source = each(story.Source.scene(:dawn), story.Source.photo("gone"))
  picture = Block { id: 1, content: :picture(Picture { name: "", source }) }
  tab = open_story(Story { blocks: [picture] })
  expect_box(tab, "phone", Screens {}.phone, "[data-block] > *", [24, 56, 327, 183])
  expect_box(tab, "desktop", Screens {}.desktop, "[data-block] > *", [200, 112, 1040, 585])
}

test "Russian capitals stay on a phone's screen" {
  quote = Words { text: "ШУМЯЩИМ ЮЖНЫМ", style: :quote }
  tab = open_story(Story { blocks: [Block { id: 1, content: :words(quote) }] })
  expect tab.bounding_box(css(".glass-phone [data-block]")).width
    < tab.bounding_box("Phone preview").width
}

const alphabets: List<Text> = [
  "ABCDEFGHIJKLMNOPQRSTUVWXYZ", "abcdefghijklmnopqrstuvwxyz", "ÀÂÄÅÆÇÉÈÑÖØÜàâäåæçéèñöøüß",
  "ĄĆČĎĘĚĞİŁŃŇŐŒŘŚŞŠŤŮŰŹŻŽ", "ąćčďęěğıłńňőœřśşšťůűźżž",
  "ΑΒΓΔΕΖΗΘΙΚΛΜΝΞΟΠΡΣΤΥΦΧΨΩ", "αβγδεζηθικλμνξοπρςστυφχψωάέήίόύώ",
  "АБВГДЕЁЖЗИЙКЛМНОПРСТУФХЦЧШЩЪЫЬЭЮЯЄІЇЉЊ", "абвгдеёжзийклмнопрстуфхцчшщъыьэюяєіїљњ",
  "0123456789.,;:!?–—‘’‚“”„•…",
]

test "the browser draws each alphabet as wide as the rules measure it" {
  style = each(Style.paragraph, Style.quote)
  words = Words { text: alphabets.join("\n"), style }
  tab = open_story(Story { blocks: [Block { id: 1, content: :words(words) }] })
  unit = F64(style.small) / 1000.0 * tab.bounding_box(css(".glass-phone svg")).width / 375.0
  boxes = tab.bounding_boxes(css(".glass-phone text"))
  expect boxes.size >= alphabets.size
  for i, line in tab.texts(css(".glass-phone text")) {
    expect is_near(boxes[i].width, F64(style.font.width_of(line)) * unit)
  }
}
