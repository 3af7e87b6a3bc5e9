import ./anchors { Range }
import ./changes { Change }
import ./fixtures { fade, small, space }
import ./layout { lay_out }
import ./presets { Preset }
import ./screens { px, vh }
import ./sketches { Sketch, story_of }
import ./story { Anchor, Block, Ending }

fn timed(effect: Effect) -> Timed {
  lay_out([Block { ..space(1, 2000), effects: [effect] }], small).blocks[0].effects[0]
}

test "each handle moves its own end, however the end is given" {
  end = each(Ending.after(vh(50)), Ending.at(Anchor { event: :page_top, offset: px(400) }))
  before = timed(fade(9, Anchor { event: :page_top, offset: px(100) }, end))
  expect timed(dragged(before, :bar, 60, small)).range == Range { start: 160, end: 460 }
  expect timed(dragged(before, :keyframe(0), 60, small)).range == Range { start: 160, end: 400 }
  expect timed(dragged(before, :keyframe(1), 60, small)).range == Range { start: 100, end: 460 }
  expect timed(dragged(before, :keyframe(0), 900, small)).range == Range { start: 400, end: 400 }
  expect timed(dragged(before, :keyframe(1), -900, small)).range == Range { start: 100, end: 100 }
}

test "an inner keyframe moves by its share of the range" {
  before = Timed { effect: Preset.come_and_go.effect(9), range: Range { start: 0, end: 500 } }
  expect dragged(before, :keyframe(1), 50, small).track.keyframes.map(it => it.at)
    == [0, 45, 70, 100]
}

test "an end that's anchored before its start moves from where it's drawn" {
  start = Anchor { event: :page_top, offset: px(500) }
  before = timed(fade(9, start, :at(Anchor { event: :page_top })))
  expect before.range == Range { start: 500, end: 500 }
  expect timed(dragged(before, :keyframe(1), 200, small)).range == Range { start: 500, end: 700 }
}

test "an effect's ends are drawn where they're dragged to" (sketch: Sketch, distance: i8) {
  story = story_of(sketch)
  screen = story.screens.phone
  for before in lay_out(story.blocks, screen).blocks.flat_map(placed => placed.effects) {
    (start, end) = (before.range.start, before.range.end)
    last = before.effect.track.keyframes.size - 1
    for (handle, wanted_start, wanted_end) in [
      (Handle.bar, start + distance, end + distance),
      (Handle.keyframe(0), min(start + distance, end), end),
      (Handle.keyframe(last), start, max(end + distance, start)),
    ] {
      changed = Change.set_effect(dragged(before, handle, distance, screen)).applied_to(story)
      range =
        lay_out(changed.blocks, screen).effect(before.effect.id)?.range else panic("it's there")

      // A sketch's offsets are in pixels, but its distances go to the nearest vh.
      slack = if before.effect.end is :after(_) { screen.height / 200 + 1 } else { 0 }
      expect range.start == wanted_start and (range.end - wanted_end).abs() <= slack
    }
  }
}
