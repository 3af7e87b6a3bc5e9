import ./fixtures { fade, holding, picture, small, space }
import ./layout { lay_out }
import ./look { Pose }
import ./screens { px }
import ./story { Anchor, Block, Effect }

// The block is at 1112 and 183 tall, so some of it is on screen from 513 to 1294.
fn sights_with(effect: Effect) -> List<Int> {
  block = Block { ..picture(2), effects: [effect] }
  sights(lay_out([space(1, 1000), block, space(3, 1000)], small))
}

test "an effect is seen if a pixel of its block is on screen while it plays" {
  expect sights_with(fade(9, Anchor { event: :page_top }, :after(px(512)))) == [2]
  expect sights_with(fade(9, Anchor { event: :page_top }, :after(px(513)))) == [2, 9]
  for (start, wanted) in [(1294, true), (1295, false)] {
    late = Effect { ..holding(9, Pose {}), start: Anchor { event: :page_top, offset: px(start) } }
    expect sights_with(late).has(9) == wanted
  }
}

expect sights_with(holding(9, Pose { opacity: 1 })) == [9]
expect sights_with(holding(9, Pose { opacity: 0 })) == []
expect sights_with(holding(9, Pose { cover: 100 })) == []
expect sights_with(holding(9, Pose { x: 100 })) == []
