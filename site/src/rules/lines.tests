import ./fixtures { holding, paragraph, picture, small, space, text_block }
import ./layout { lay_out }
import ./look { Pose }
import ./reader { lines_read }
import ./sketches { Sketch, story_of }
import ./story { Block }
import ./typeset { Style }

// The second line is 12 pixels wide, and the first and last are 45. The third is blank.
fn lost_with(pose: Pose, style: Style = :paragraph, next: List<Block> = []) -> List<Int> {
  text = Block { ..text_block(2, style, "1000\n1\n\n1000"), effects: [holding(9, pose)] }
  page = lay_out([space(1, 1000), text] + next + [space(4, 1000)], small)
  lost = lost_lines(page, page.blocks[1])
  [0, 1, 2, 3].filter(line => lost.has(line)).map(line => Int(line))
}

test "each line is judged alone, and a blank one is never lost" {
  expect lost_with(Pose {}) == []
  expect lost_with(Pose { opacity: 99 }) == [0, 1, 3]
  expect lost_with(Pose { cover: 73 }) == [0, 3]
  expect lost_with(Pose { cover: 74 }) == [0, 1, 3]
  expect lost_with(Pose { x: 90 }) == [0, 3]
  expect lost_with(Pose { x: -40 }, style: :heading) == [0, 3]
  expect lost_with(Pose { cover: 38 }, style: :heading) == [0, 1, 3]
}

test "a line is lost under a picture or other text, but not if they only touch" {
  for block in [paragraph(3, 1), picture(3)] {
    // These take the next block up by 54 and 60 pixels, across a gap of 56.
    expect lost_with(Pose {}, next: [Block { ..block, effects: [holding(9, Pose { y: -9 })] }])
      == []
    expect lost_with(Pose {}, next: [Block { ..block, effects: [holding(9, Pose { y: -10 })] }])
      == [3]
  }
}

test "the lines that aren't lost are those that a reader finds" (sketch: Sketch) {
  story = story_of(sketch)
  page = lay_out(story.blocks, small)
  var kept = List<(Int, Int)>()
  for placed in page.blocks {
    lost = lost_lines(page, placed)
    for line in 0..placed.extent.line_count() {
      if not lost.has(line) { kept.push((placed.id, line)) }
    }
  }

  expect kept == lines_read(story, small)
}
