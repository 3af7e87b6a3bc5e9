import ./fixtures { fade, holding, paragraph, picture, small, space }
import ./layout { lay_out }
import ./look { Pose }
import ./screens { px }
import ./story { Anchor, Block, Effect }
import ./track { Track }

const fade_in = fade(9, Anchor { event: :page_top }, :after(px(1000)))

// The text is 60 pixels tall, and is at 1112.
fn spans_with(effects: List<Effect>) -> List<(Int, Int)> {
  page = lay_out([space(1, 1000), Block { ..paragraph(2, 2), effects }, space(3, 1000)], small)
  spans = visible_spans(page, page.blocks[1])
  expect is_ever_fully_visible(page, page.blocks[1]) == not spans.is_empty()
  spans.map(span => (span.start, span.end))
}

test "text is fully visible from when its last line arrives until its first line leaves" {
  expect spans_with([]) == [(572, 1112)]
}

test "a fade has to be over first, and one pixel of scrolling is enough" {
  expect spans_with([fade_in]) == [(1000, 1112)]
  expect spans_with([Effect { ..fade_in, end: :after(px(1112)) }]) == [(1112, 1112)]
  expect spans_with([Effect { ..fade_in, end: :after(px(1113)) }]) == []
}

test "text that fades out early is found before the middle" {
  early = fade(9, Anchor { event: :page_top, offset: px(600) }, :after(px(10)))
  expect spans_with([Effect { ..early, track: Track(Pose {}, Pose { opacity: 0 }) }])
    == [(572, 600)]
}

test "text that's wiped, pushed aside or enlarged past an edge isn't fully visible" {
  expect spans_with([holding(9, Pose { cover: 1 })]) == []
  expect spans_with([holding(9, Pose { x: -6 })]) == [(572, 1112)]
  expect spans_with([holding(9, Pose { x: -7 })]) == []
  expect spans_with([holding(9, Pose { scale: 200 })]) == [(602, 1082)]
  expect spans_with([holding(9, Pose { scale: 210 })]) == []
}

test "text that's moved up is marked from when it arrives, though its slot hasn't" {
  expect spans_with([holding(9, Pose { y: -20 })]) == [(452, 992)]
}

// The lower line rises through the upper by 600 pixels, from 600 to 1200. They touch at 656.
test "text isn't marked while other text passes through it, and a picture under text still is" {
  rising = Effect {
    ..fade(9, Anchor { event: :page_top, offset: px(600) }, :after(px(600))),
    track: Track(Pose {}, Pose { y: -100 }),
  }

  line = Block { ..paragraph(3, 1), effects: [rising] }
  page = lay_out([space(1, 1000), paragraph(2, 1), line, space(4, 1000)], small)
  expect visible_spans(page, page.blocks[1]).map(span => (span.start, span.end))
    == [(542, 656), (717, 1112)]

  backdrop = lay_out([space(1, 1000), picture(2), line, space(4, 1000)], small)
  expect visible_spans(backdrop, backdrop.blocks[1]) == [Range { start: 695, end: 1112 }]
}
