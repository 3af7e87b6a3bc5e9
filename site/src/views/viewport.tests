import test_tabs { css, open_tab }
import unicode
import ../driving { expect_box, is_near, open_story }
import ../rules/fixtures { photo, picture, text_block }
import ../rules/screens { Screens }
import ../rules/story { Story }
import ../rules/typeset

with test_tabs

test "each line of a heading is centered in its share of the block" {
  tab = open_tab("/")

  // The title is 243 wide, in two lines of 55.
  for (words, y) in [("The Last", "27"), ("Lighthouse", "82")] {
    line = css(".preview-phone text", text: words)
    expect tab.attribute(line, "x") == "121" and tab.attribute(line, "y") == y
    expect tab.attribute(line, "text-anchor") == "middle"
  }
}

test "a picture fills its slot, and so does a photo that's missing" {
  tab = open_story(Story { blocks: [each(picture(1), photo(1, "gone"))] })
  expect_box(tab, "phone", Screens {}.phone, "[data-block] > *", [24, 56, 327, 183])
  expect_box(tab, "desktop", Screens {}.desktop, "[data-block] > *", [200, 112, 1040, 585])
}

test "Russian capitals stay on a phone's screen" {
  tab = open_story(Story { blocks: [text_block(1, :quote, "ШУМЯЩИМ ЮЖНЫМ")] })
  expect tab.bounding_box(css(".glass-phone [data-block]")).width
    < tab.bounding_box("Phone preview").width
}

const alphabets: List<Text> = [
  "ABCDEFGHIJKLMNOPQRSTUVWXYZ",
  "abcdefghijklmnopqrstuvwxyz",
  "ÀÂÄÅÆÇÉÈÑÖØÜàâäåæçéèñöøüß",
  "ĄĆČĎĘĚĞİŁŃŇŐŒŘŚŞŠŤŮŰŹŻŽ",
  "ąćčďęěğıłńňőœřśşšťůűźżž",
  "ΑΒΓΔΕΖΗΘΙΚΛΜΝΞΟΠΡΣΤΥΦΧΨΩ",
  "αβγδεζηθικλμνξοπρςστυφχψωάέήίόύώ",
  "АБВГДЕЁЖЗИЙКЛМНОПРСТУФХЦЧШЩЪЫЬЭЮЯЄІЇЉЊ",
  "абвгдеёжзийклмнопрстуфхцчшщъыьэюяєіїљњ",
  "0123456789.,;:!?–—‘’‚“”„•…",
  "€1 €22 €333",
  "a\u{2000}b\u{2001}c\u{2002}d\u{2003}e\u{2004}f\u{2005}g\u{2006}h\u{2007}i\u{2008}j",
  "a\u{2009}b\u{2009}c\u{200a}d\u{200a}e\u{202f}f\u{202f}g\u{205f}h\u{a0}i",
  "a\u{ad}b\u{ad}c\u{200b}d\u{200c}e\u{200d}f\u{200e}g\u{2060}h\u{feff}i\u{fe0e}j",
]

test "the browser draws each alphabet as wide as the rules measure it" {
  style = each(Style.paragraph, Style.quote)
  text = alphabets.join("\n")

  // The second has its accents as separate characters.
  spelled = each(text, unicode.nfd(text))
  tab = open_story(Story { blocks: [text_block(1, style, spelled)] })
  unit = F64(style.small) / 1000.0 * tab.bounding_box(css(".glass-phone svg")).width / 375.0
  boxes = tab.bounding_boxes(css(".glass-phone text"))

  // The tab's own texts would have plain spaces in place of the thin ones.
  lines = typeset.set(spelled, style, Screens {}.phone).lines
  expect boxes.size == lines.size and boxes.size >= alphabets.size
  for i, line in lines {
    expect is_near(boxes[i].width, F64(style.font.width_of(line.text)) * unit)
  }
}
