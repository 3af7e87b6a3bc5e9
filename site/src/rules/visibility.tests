import ./fixtures { fade, holding, paragraph, picture, small, space, text_block }
import ./layout { lay_out }
import ./look { Pose }
import ./reader { lines_read }
import ./screens { px }
import ./sketches { Sketch, story_of }
import ./story { Anchor, Block, Effect }
import ./track { Track }
import ./typeset { Style }

const fade_in = fade(9, Anchor { event: :page_top }, :after(px(1000)))

// The text is 60 pixels tall, and is at 1112.
fn spans_with(effects: List<Effect>) -> List<(Int, Int)> {
  page = lay_out([space(1, 1000), Block { ..paragraph(2, 2), effects }, space(3, 1000)], small)
  spans = visible_spans(page, page.blocks[1])
  expect is_ever_fully_visible(page, page.blocks[1]) == not spans.is_empty()
  spans.map(span => (span.start, span.end))
}

test "text is fully visible from when its last line arrives until its first line leaves" {
  expect spans_with([]) == [(572, 1112)]
}

test "a fade has to be over first, and one pixel of scrolling is enough" {
  expect spans_with([fade_in]) == [(1000, 1112)]
  expect spans_with([Effect { ..fade_in, end: :after(px(1112)) }]) == [(1112, 1112)]
  expect spans_with([Effect { ..fade_in, end: :after(px(1113)) }]) == []
}

test "text that fades out early is found before the middle" {
  early = fade(9, Anchor { event: :page_top, offset: px(600) }, :after(px(10)))
  expect spans_with([Effect { ..early, track: Track(Pose {}, Pose { opacity: 0 }) }])
    == [(572, 600)]
}

test "text that's wiped, pushed aside or enlarged past an edge isn't fully visible" {
  expect spans_with([holding(9, Pose { cover: 1 })]) == []
  expect spans_with([holding(9, Pose { x: -6 })]) == [(572, 1112)]
  expect spans_with([holding(9, Pose { x: -7 })]) == []
  expect spans_with([holding(9, Pose { scale: 200 })]) == [(602, 1082)]
  expect spans_with([holding(9, Pose { scale: 210 })]) == []
}

test "text that's moved up is marked from when it arrives, though its slot hasn't" {
  expect spans_with([holding(9, Pose { y: -20 })]) == [(452, 992)]
}

// The lower line rises through the upper by 600 pixels, from 600 to 1200. They touch at 656.
test "text isn't marked while other text passes through it, and a picture under text still is" {
  rising = Effect {
    ..fade(9, Anchor { event: :page_top, offset: px(600) }, :after(px(600))),
    track: Track(Pose {}, Pose { y: -100 }),
  }

  line = Block { ..paragraph(3, 1), effects: [rising] }
  page = lay_out([space(1, 1000), paragraph(2, 1), line, space(4, 1000)], small)
  expect visible_spans(page, page.blocks[1]).map(span => (span.start, span.end))
    == [(542, 656), (717, 1112)]

  backdrop = lay_out([space(1, 1000), picture(2), line, space(4, 1000)], small)
  expect visible_spans(backdrop, backdrop.blocks[1]) == [Range { start: 695, end: 1112 }]
}

// The block is at 1112 and 183 tall, so some of it is on screen from 513 to 1294.
fn sights_with(effect: Effect) -> List<Int> {
  block = Block { ..picture(2), effects: [effect] }
  sights(lay_out([space(1, 1000), block, space(3, 1000)], small))
}

test "an effect is seen if a pixel of its block is on screen while it plays" {
  expect sights_with(Effect { ..fade_in, end: :after(px(512)) }) == [2]
  expect sights_with(Effect { ..fade_in, end: :after(px(513)) }) == [2, 9]
  for (start, wanted) in [(1294, true), (1295, false)] {
    late = Effect { ..holding(9, Pose {}), start: Anchor { event: :page_top, offset: px(start) } }
    expect sights_with(late).has(9) == wanted
  }
}

expect sights_with(holding(9, Pose { opacity: 1 })) == [9]
expect sights_with(holding(9, Pose { opacity: 0 })) == []
expect sights_with(holding(9, Pose { cover: 100 })) == []
expect sights_with(holding(9, Pose { x: 100 })) == []

// The second line is 12 pixels wide, and the first and last are 45. The third is blank.
fn lost_with(pose: Pose, style: Style = :paragraph, next: List<Block> = []) -> List<Int> {
  text = Block { ..text_block(2, style, "1000\n1\n\n1000"), effects: [holding(9, pose)] }
  page = lay_out([space(1, 1000), text] + next + [space(4, 1000)], small)
  lost = lost_lines(page, page.blocks[1])
  [0, 1, 2, 3].filter(line => lost.has(line)).map(line => Int(line))
}

test "each line is judged alone, and a blank one is never lost" {
  expect lost_with(Pose {}) == []
  expect lost_with(Pose { opacity: 99 }) == [0, 1, 3]
  expect lost_with(Pose { cover: 73 }) == [0, 3]
  expect lost_with(Pose { cover: 74 }) == [0, 1, 3]
  expect lost_with(Pose { x: 90 }) == [0, 3]
  expect lost_with(Pose { x: -40 }, style: :heading) == [0, 3]
  expect lost_with(Pose { cover: 38 }, style: :heading) == [0, 1, 3]
}

test "a line is lost under a picture or other text, but not if they only touch" {
  for block in [paragraph(3, 1), picture(3)] {
    // These take the next block up by 54 and 60 pixels, across a gap of 56.
    expect lost_with(Pose {}, next: [Block { ..block, effects: [holding(9, Pose { y: -9 })] }])
      == []
    expect lost_with(Pose {}, next: [Block { ..block, effects: [holding(9, Pose { y: -10 })] }])
      == [3]
  }
}

test "the lines that aren't lost are those that a reader finds" (sketch: Sketch) {
  story = story_of(sketch)
  page = lay_out(story.blocks, small)
  var kept = List<(Int, Int)>()
  for placed in page.blocks {
    lost = lost_lines(page, placed)
    for line in 0..placed.extent.line_count() {
      if not lost.has(line) { kept.push((placed.id, line)) }
    }
  }

  expect kept == lines_read(story, small)
}
