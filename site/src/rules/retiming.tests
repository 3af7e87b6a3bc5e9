import ./anchors { Range }
import ./fixtures { fade, small, space }
import ./layout { lay_out }
import ./presets { Preset }
import ./screens { px, vh }
import ./story { Anchor, Block, Ending }

fn timed(effect: Effect) -> Timed {
  lay_out([Block { ..space(1, 2000), effects: [effect] }], small).blocks[0].effects[0]
}

test "each handle moves its own end, however the end is given" {
  end = each(Ending.after(vh(50)), Ending.at(Anchor { event: :page_top, offset: px(400) }))
  before = timed(fade(9, Anchor { event: :page_top, offset: px(100) }, end))
  expect timed(dragged(before, :bar, 60, small)).range == Range { start: 160, end: 460 }
  expect timed(dragged(before, :keyframe(0), 60, small)).range == Range { start: 160, end: 400 }
  expect timed(dragged(before, :keyframe(1), 60, small)).range == Range { start: 100, end: 460 }
  expect timed(dragged(before, :keyframe(0), 900, small)).range == Range { start: 400, end: 400 }
  expect timed(dragged(before, :keyframe(1), -900, small)).range == Range { start: 100, end: 100 }
}

test "an inner keyframe moves by its share of the range" {
  before = Timed { effect: Preset.come_and_go.effect(9), range: Range { start: 0, end: 500 } }
  expect dragged(before, :keyframe(1), 50, small).track.keyframes.map(it => it.at)
    == [0, 45, 70, 100]
}

test "an end that's anchored before its start moves from where it's drawn" {
  start = Anchor { event: :page_top, offset: px(500) }
  before = timed(fade(9, start, :at(Anchor { event: :page_top })))
  expect before.range == Range { start: 500, end: 500 }
  expect timed(dragged(before, :keyframe(1), 200, small)).range == Range { start: 500, end: 700 }
}
