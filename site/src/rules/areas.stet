// Which part of the screen a block is drawn on, and what else is drawn there.
import ./layout { Appearance, Layout, Placed }
import ./look { whole }

// The point is in half pixels, counted in parts of `whole`, so that scaling rounds nothing.
pub spec fn is_drawn_at(placed: Placed, seen: Appearance, x: Int, y: Int) -> Bool {
  (half_width, half_height) = (placed.extent.width * seen.scale, placed.extent.height * seen.scale)
  across = x - (2 * seen.left + placed.extent.width) * whole
  down = y - (2 * seen.top + placed.extent.height) * whole
  seen.opacity > 0
    and -half_width <= across < half_width - 2 * half_width * seen.cover / whole
    and -half_height <= down < half_height
}

// A part of the screen, in the units of `is_drawn_at`.
pub data Area { left: Int = 0, right: Int = 0, top: Int = 0, bottom: Int = 0 }

fn Area.has(self, x: Int, y: Int) -> Bool { @left <= x < @right and @top <= y < @bottom }

pub fn Area.is_within(self, other: Area) -> Bool {
  other.left <= @left and @right <= other.right and other.top <= @top and @bottom <= other.bottom
}

// All of the screen.
pub fn glass_of(layout: Layout) -> Area {
  Area { right: 2 * layout.screen.width * whole, bottom: 2 * layout.screen.height * whole }
}

// How far down the page its top and bottom are, rounded out to whole pixels.
fn Area.on_the_page(self, scroll: Int) -> (Int, Int) {
  (scroll + @top.floor_div(2 * whole), scroll + @bottom.ceil_div(2 * whole))
}

pub fn Area.overlaps(self, other: Area) -> Bool {
  claim result == any x: Int {
    any y: Int { @has(x, y) and other.has(x, y) }
  }

  (left, top) = (max(@left, other.left), max(@top, other.top))
  prove if @has(left, top) and other.has(left, top) {
    any y: Int { @has(left, y) and other.has(left, y) }
  }

  @has(left, top) and other.has(left, top)
}

// The block's box, scaled about its center, however much of that is faded or wiped.
fn box_of(placed: Placed, seen: Appearance) -> Area {
  (width, height) = (2 * placed.extent.width * seen.scale, 2 * placed.extent.height * seen.scale)
  left = 2 * seen.left * whole + placed.extent.width * (whole - seen.scale)
  top = 2 * seen.top * whole + placed.extent.height * (whole - seen.scale)
  Area { left, right: left + width, top, bottom: top + height }
}

pub fn drawn_area(placed: Placed, seen: Appearance) -> Area {
  claim every x: Int {
    every y: Int { result.has(x, y) == is_drawn_at(placed, seen, x, y) }
  }

  if seen.opacity <= 0 { return Area {} }

  var area = box_of(placed, seen)
  area.right -= (area.right - area.left) * seen.cover / whole
  area
}

pub fn is_on_screen(layout: Layout, placed: Placed, seen: Appearance) -> Bool {
  claim if seen.scale == whole {
    result
      == (0 <= seen.left <= layout.screen.width - placed.extent.width
        and 0 <= seen.top <= layout.screen.height - placed.extent.height)
  }

  box_of(placed, seen).is_within(glass_of(layout))
}

// Which blocks a search counts as being in the way.
pub type Blockers = pictures | pictures_and_text

// A picture is drawn over the blocks above it on the page. Text is in the way of other text,
// whichever is on top.
fn Blockers.include(self, other: Placed, placed: Placed) -> Bool {
  match other.content {
    :picture(_) => other.slot.top > placed.slot.top
    :words(_) =>
      self == :pictures_and_text and placed.content is :words(_) and other.id != placed.id
    :space(_) => false
  }
}

// One of the blockers is drawn at some point of this part of a block.
pub fn is_obscured(
  layout: Layout,
  placed: Placed,
  part: Area,
  blockers: Blockers,
  scroll: Int,
) -> Bool {
  claim result == not every other in layout.blocks {
    if blockers.include(other, placed) and other.appearance(layout.screen, scroll) returns seen {
      not any x: Int {
        any y: Int { part.has(x, y) and is_drawn_at(other, seen, x, y) }
      }
    }
  }

  (top, bottom) = part.on_the_page(scroll)
  proof blocks_stay_in_their_sweeps(layout, scroll)
  layout.blocks.any(
    other => other.sweep.start < bottom
      and other.sweep.end > top
      and blockers.include(other, placed)
      and part.overlaps(drawn_area(other, other.appearance(layout.screen, scroll)))
  )
}

proof fn blocks_stay_in_their_sweeps(layout: Layout, scroll: Int) {
  claim every placed in layout.blocks {
    if placed.appearance(layout.screen, scroll) returns seen {
      every x: Int {
        every y: Int {
          if is_drawn_at(placed, seen, x, y) {
            2 * whole * (placed.sweep.start - scroll) <= y < 2 * whole * (placed.sweep.end - scroll)
          }
        }
      }
    }
  }
}
