import ./fixtures { fade, large, picture, small, space }
import ./look { Pose }
import ./screens { px, vh }
import ./story { Anchor, Pin, Shape }
import ./track { Track }

// On the small screen, the second block is at 1112, and is pinned from 912 to 1212.
fn with_effect(effect: Effect) -> List<Block> {
  [
    space(1, 1000),
    Block { ..space(2, 200), pin: Pin { distance: vh(50) }, effects: [effect] },
    space(3, 100),
  ]
}

fn range_of(effect: Effect, screen: Screen) -> Range {
  lay_out(with_effect(effect), screen).blocks[1].effects[0].range
}

fn moment(anchor: Anchor, screen: Screen = small) -> Int {
  range_of(fade(9, anchor, :after(px(1))), screen).start
}

expect moment(Anchor { event: :top_reaches, line: 100 }) == 512
expect moment(Anchor { event: :middle_reaches }) == 912
expect moment(Anchor { event: :middle_reaches }, screen: large) == 824
expect moment(Anchor { event: :bottom_reaches, line: 0 }) == 1612
expect moment(Anchor { event: :pin_starts, offset: vh(-10) }) == 852
expect moment(Anchor { event: :pin_ends }) == 1212
expect moment(Anchor { event: :page_top, offset: px(7) }) == 7
expect moment(Anchor { event: :page_bottom }) == 1224
expect moment(Anchor { event: :top_reaches, block: 3, line: 100 }) == 1068

test "a block that's pinned in the middle reaches the middle as its pin starts" {
  screen = Screen { ..small, height: each(600, 601, 667) }
  expect moment(Anchor { event: :middle_reaches }, screen)
    == moment(Anchor { event: :pin_starts }, screen)
}

test "anchors in the wrong order give a range with no length" {
  backward = fade(9, Anchor { event: :pin_ends }, :at(Anchor { event: :pin_starts }))
  expect range_of(backward, small) == Range { start: 1212, end: 1212 }
}

test "an effect moves its block by shares of the screen" {
  effect = Effect {
    ..fade(9, Anchor { event: :pin_starts }, :at(Anchor { event: :pin_ends })),
    track: Track(Pose { opacity: 0, x: -40, y: 20, scale: 50, cover: 80 }, Pose {}),
  }

  placed = lay_out(with_effect(effect), small).blocks[1]
  expect placed.appearance(small, 1062)
    == Appearance { left: -75, top: 260, scale: 7500, opacity: 5000, cover: 4000 }
}

test "pictures keep their shapes" {
  blocks = Shape.all.map(shape => picture(1, shape: shape))
  sizes = lay_out(blocks, small).blocks.map(placed => (placed.extent.width, placed.extent.height))
  expect sizes == [(327, 183), (327, 327), (327, 436), (375, 600)]
}

expect lay_out([], small).max_scroll == 0
