// A story laid out on one screen, and how it looks at each scroll position. The downloaded page
// has its own copy of these rules, in publishing/layout.html, which has to change with them.
import ./anchors { Ground, Range }
import ./look { Look, whole }
import ./screens { Screen }
import ./sizing { Extent, measure }
import ./stacking { Piece, Pixels, Slot, room_for, stack }
import ./story { Anchor, Block, Content, Effect }
import ./typeset { fluid }

pub type Layout {
  pub readonly screen: Screen,
  pub readonly blocks: List<Placed>,
  pub readonly height: Int,
  pub readonly max_scroll: Pixels,
}
  claim every placed in @blocks {
    sweep_of(placed.slot, placed.extent, placed.effects, @screen) returns _
      and placed.sweep == sweep_of(placed.slot, placed.extent, placed.effects, @screen)
  }

pub data Placed {
  key id: Int,
  content: Content,
  extent: Extent,
  slot: Slot,
  effects: List<Timed>,
  sweep: Range,
}

// `shortfall` is how far the range's end was moved on, so as not to come before its start.
pub data Timed { effect: Effect, range: Range, shortfall: Pixels = 0 }

spec fn pinned_distance(block: Block, screen: Screen) -> Int {
  if block.pin is some(pin) { pin.distance.pixels(screen) } else { 0 }
}

// Where whatever follows these blocks would begin, if none of them were pinned.
spec fn unpinned_end(blocks: [Block], screen: Screen) -> Int {
  gap_on(screen) + blocks.sum(block => measure(block.content, screen).height + gap_on(screen))
}

spec fn all_pinned(blocks: [Block], screen: Screen) -> Int {
  blocks.sum(block => pinned_distance(block, screen))
}

spec fn Layout.ground(self) -> Ground {
  Ground {
    screen: @screen,
    ids: @blocks.map(placed => placed.id),
    slots: @blocks.map(placed => placed.slot),
    max_scroll: @max_scroll,
  }
}

pub fn lay_out(blocks: [Block], screen: Screen) -> Layout {
  claim result.screen == screen and result.max_scroll == max(result.height - screen.height, 0)

  // Pins push each later block, and the end of the page, down by exactly their distances.
  claim result.height == unpinned_end(blocks, screen) + all_pinned(blocks, screen)
  claim every i, placed in result.blocks {
    placed.slot.top == unpinned_end(blocks[..i], screen) + all_pinned(blocks[..i], screen)
      and placed.slot.pin_distance == pinned_distance(blocks[i], screen)
  }

  // A slot is as tall as what's drawn in it. With no pin, `pin_start` is where it's centered.
  claim every i, placed in result.blocks {
    placed.extent == measure(blocks[i].content, screen)
      and placed.slot.height == placed.extent.height
      and placed.slot.is_held_at(blocks[i].pin?.edge else :middle, screen.height)
  }

  // No block or effect is left out.
  claim result.blocks.size == blocks.size
  claim every i, placed in result.blocks {
    placed.id == blocks[i].id
      and placed.content == blocks[i].content
      and placed.effects.map(timed => timed.effect) == blocks[i].effects
  }

  // Each effect starts and ends where its anchors say, on this screen.
  claim every placed in result.blocks {
    every timed in placed.effects {
      result.ground().is_range_of(timed.effect, placed.slot, timed.range)
    }
  }

  pieces = blocks.map(block => piece_of(block, screen))
  prove every count in 0..=blocks.size {
    room_for(pieces[..count], gap_on(screen))
      == unpinned_end(blocks[..count], screen) + all_pinned(blocks[..count], screen)
  }

  page = stack(pieces, gap_on(screen), screen.height)
  max_scroll = max(page.height - screen.height, 0)
  ground = Ground { screen, ids: blocks.map(block => block.id), slots: page.slots, max_scroll }
  placed = List.filled_by(blocks.size, i => place(blocks[i], page.slots[i], ground))
  prove placed.map(block => block.id) == ground.ids
  prove placed.map(block => block.slot) == ground.slots
  Layout { screen, blocks: placed, height: page.height, max_scroll }
}

// An effect that starts when its block's middle reaches the middle of the screen does start with
// as much room above the block as below it, to within an odd pixel.
pub proof fn a_middle_anchor_centers_its_block(blocks: [Block], screen: Screen) {
  claim if lay_out(blocks, screen) returns page {
    every placed in page.blocks {
      every timed in placed.effects {
        if timed.effect.start == (Anchor { event: :middle_reaches, line: 50 }) {
          above = placed.slot.top_at(timed.range.start)
          below = screen.height - above - placed.extent.height
          -1 <= above - below <= 1
        }
      }
    }
  }
}

// However blocks are pinned, one never runs into the next, unless an effect moves it.
pub proof fn blocks_never_collide(blocks: [Block], screen: Screen, i: Size, scroll: Int) {
  require i + 1 < blocks.size

  claim if lay_out(blocks, screen) returns page {
    page.blocks[i].slot.top_at(scroll) + page.blocks[i].extent.height + gap_on(screen)
      <= page.blocks[i + 1].slot.top_at(scroll)
  }
}

pub spec fn differ_only_in_marks(one: [Block], other: [Block]) -> Bool {
  one.size == other.size and every i, block in one {
    block.id == other[i].id
      and block.content == other[i].content
      and block.pin == other[i].pin
      and block.effects == other[i].effects
  }
}

// All that a preview draws, and all that's found in it, comes from its layout.
pub proof fn marks_change_no_layout(one: [Block], other: [Block], screen: Screen) {
  require differ_only_in_marks(one, other)
  require lay_out(one, screen) returns _ and lay_out(other, screen) returns _
  claim lay_out(one, screen) == lay_out(other, screen)

  prove one.map(block => block.id) == other.map(block => block.id)
  prove one.map(block => piece_of(block, screen)) == other.map(block => piece_of(block, screen))
}

pub fn gap_on(screen: Screen) -> Pixels { fluid(56, 112, screen) }

fn piece_of(block: Block, screen: Screen) -> Piece {
  height = measure(block.content, screen).height
  pin = block.pin else return Piece { height }
  Piece { height, pin_edge: pin.edge, pin_distance: pin.distance.pixels(screen) }
}

fn place(block: Block, slot: Slot, ground: Ground) -> Placed {
  claim every timed in result.effects { ground.is_range_of(timed.effect, slot, timed.range) }

  extent = measure(block.content, ground.screen)
  effects = block.effects.map(effect => Timed {
    effect,
    range: ground.range_of(effect, slot),
    shortfall: ground.shortfall_of(effect, slot),
  })

  sweep = sweep_of(slot, extent, effects, ground.screen)
  Placed { id: block.id, content: block.content, extent, slot, effects, sweep }
}

// A stretch of the page that a block is never drawn outside, whatever its pin and effects do. It
// lets a search pass over a distant block without working out how that looks.
pub fn sweep_of(slot: Slot, extent: Extent, effects: [Timed], screen: Screen) -> Range {
  moved = effects.sum(timed => timed.effect.track.furthest_move()) * screen.height / whole
  leeway = moved + overhang(effects) * extent.height
  Range { start: slot.top - leeway, end: slot.top + slot.pin_distance + extent.height + leeway }
}

// By how many of its own heights a block can grow at each edge. One effect can triple its size, and
// several stop at a hundred times.
pub fn overhang(effects: [Timed]) -> Int {
  match effects.count(timed => timed.effect.track.ever_enlarges()) {
    0 => 0
    1 => 1
    else => 50
  }
}

pub fn Layout.block(self, id: Int) -> read Placed? {
  @blocks.first_where(placed => placed.id == id)
}

pub fn Layout.effect(self, id: Int) -> read Timed? {
  for placed in @blocks {
    for timed in placed.effects {
      if timed.effect.id == id { return timed }
    }
  }

  none
}

// The id of the block that's this far down the screen, leaving aside its effects.
pub fn Layout.block_at(self, scroll: Int, depth: Int) -> Int? {
  @blocks.first_where(placed => 0 <= depth - placed.slot.top_at(scroll) <= placed.slot.height)?.id
}

// All that changes about a block as the page scrolls. `left` and `top` are its corner's place on
// the screen, before it's scaled about its center.
pub data Appearance { left: Int, top: Int, scale: Int, opacity: Int, cover: Int }

pub fn Placed.appearance(self, screen: Screen, scroll: Int) -> Appearance {
  // A block is opaque, or unwiped, exactly when every one of its effects leaves it so.
  claim (result.opacity == whole)
    == every timed in @effects { timed.look_at(scroll).opacity == whole }
  claim (result.cover == 0) == every timed in @effects { timed.look_at(scroll).cover == 0 }
  claim 0 <= result.scale <= (2 * overhang(@effects) + 1) * whole

  // Its effects' moves add up, as shares of the screen.
  claim result.left - @extent.left
    == @effects.sum(timed => timed.look_at(scroll).x) * screen.width / whole
  claim result.top - @slot.top_at(scroll)
    == @effects.sum(timed => timed.look_at(scroll).y) * screen.height / whole

  claim (result.top - @slot.edge_at(:top, scroll)).abs()
    <= @effects.sum(timed => timed.effect.track.furthest_move()) * screen.height / whole

  // While its effects are at rest, it's in its slot at its own size.
  claim if every timed in @effects { timed.look_at(scroll) == Look {} } {
    result.left == @extent.left and result.top == @slot.top_at(scroll) and result.scale == whole
  }

  var look = Look {}
  for at, timed in @effects {
    invariant look.is_possible()
    invariant look.x == @effects[..at].sum(done => done.look_at(scroll).x)
    invariant look.y == @effects[..at].sum(done => done.look_at(scroll).y)
    invariant look.y.abs() <= @effects[..at].sum(done => done.effect.track.furthest_move())
    invariant look.scale <= (2 * overhang(@effects[..at]) + 1) * whole
    invariant (look.opacity == whole)
      == every done in @effects[..at] { done.look_at(scroll).opacity == whole }
    invariant (look.cover == 0) == every done in @effects[..at] { done.look_at(scroll).cover == 0 }
    invariant if every done in @effects[..at] { done.look_at(scroll) == Look {} } {
      look == Look {}
    }

    look = look.combined(timed.look_at(scroll))
  }

  Appearance {
    left: @extent.left + look.x * screen.width / whole,
    top: @slot.top_at(scroll) + look.y * screen.height / whole,
    scale: look.scale,
    opacity: look.opacity,
    cover: look.cover,
  }
}

pub fn Timed.look_at(self, scroll: Int) -> Look {
  @effect.track.look_at(@range.progress(scroll), @effect.easing)
}
