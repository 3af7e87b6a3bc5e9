// Generated stories. A sketch keeps the pages short enough to inspect at every pixel, and
// `story_of` gives its parts ids, so that anchors name blocks that exist.
import ./fixtures { paragraph, space }
import ./look { Easing, Percent }
import ./presets { Preset }
import ./screens { Screens, px, vh }
import ./stacking { Edge }
import ./story { Anchor, Block, Effect, Event, Pin, Story }

pub data Sketch { blocks: List<BlockSketch>, screens: Screens } where blocks.size <= 5

pub data BlockSketch { size: u8, is_text: Bool, pin: (Edge, Percent)?, effects: List<EffectSketch> }
  where effects.size <= 2

pub data EffectSketch {
  preset: Preset,
  easing: Easing,
  start: AnchorSketch,
  end: AnchorSketch?,
  length: Percent,
}

pub data AnchorSketch { event: Event, block: u8?, line: Percent, offset: i8 }

pub fn story_of(sketch: Sketch) -> Story {
  count = sketch.blocks.size
  Story {
    blocks: List.filled_by(count, i => block_of(sketch.blocks[i], i + 1, count)),
    screens: sketch.screens,
  }
}

// Marks each block whose place in the story has its bit set.
pub fn with_marks(take story: Story, bits: u8) -> Story {
  for i in 0..min(story.blocks.size, 8) { story.blocks[i].is_intended = (bits >> i) & 1 == 1 }
  story
}

fn block_of(sketch: BlockSketch, id: Int, block_count: Int) -> Block {
  size = Int(sketch.size)
  plain = if sketch.is_text { paragraph(id, size % 25 + 1) } else { space(id, size * 5) }
  Block {
    ..plain,
    pin: sketch.pin.map(((edge, distance)) => Pin { edge, distance: vh(distance) }),
    effects: List.filled_by(
      sketch.effects.size,
      i => effect_of(sketch.effects[i], 10 * id + i, block_count),
    ),
  }
}

fn effect_of(sketch: EffectSketch, id: Int, block_count: Int) -> Effect {
  Effect {
    ..sketch.preset.effect(id),
    easing: sketch.easing,
    start: anchor_of(sketch.start, block_count),
    end: if sketch.end is some(end) {
      :at(anchor_of(end, block_count))
    } else {
      :after(vh(sketch.length))
    },
  }
}

fn anchor_of(sketch: AnchorSketch, block_count: Int) -> Anchor {
  Anchor {
    event: sketch.event,
    block: sketch.block.map(number => Int(number) % block_count + 1),
    line: sketch.line,
    offset: px(sketch.offset),
  }
}
