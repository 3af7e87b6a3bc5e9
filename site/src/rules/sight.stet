// When any part of a block can be seen. visibility.stet tells the terms apart.
import ./anchors { Range }
import ./areas { drawn_area, glass_of, is_drawn_at }
import ./layout { Layout, Placed }
import ./look { whole }
import ./visibility { is_ever_fully_visible }

// Some of the block is drawn on the screen, however faintly, even under another block.
fn is_in_sight(layout: Layout, placed: Placed, scroll: Int) -> Bool {
  claim result == any x in 0..2 * layout.screen.width * whole {
    any y in 0..2 * layout.screen.height * whole {
      is_drawn_at(placed, placed.appearance(layout.screen, scroll), x, y)
    }
  }

  glass_of(layout).overlaps(drawn_area(placed, placed.appearance(layout.screen, scroll)))
}

// The ids of what a reader gets to see: each picture that's ever fully visible, and each effect
// whose block is in sight at some point while it plays.
pub fn sights(layout: Layout) -> List<Int> {
  var seen = List<Int>()
  for placed in layout.blocks {
    if placed.content is :picture(_) and is_ever_fully_visible(layout, placed) {
      seen.push(placed.id)
    }

    for timed in placed.effects {
      if is_in_sight_during(layout, placed, timed.range) { seen.push(timed.effect.id) }
    }
  }

  seen
}

// The block is in sight at no position that a reader can reach, from `start` to `end` inclusive.
pub spec fn is_out_of_sight(layout: Layout, placed: Placed, start: Int, end: Int) -> Bool {
  opaque

  every scroll in 0..=layout.max_scroll {
    if start <= scroll <= end and is_in_sight(layout, placed, scroll) returns is_seen {
      not is_seen
    }
  }
}

pub fn is_in_sight_during(layout: Layout, placed: Placed, range: Range) -> Bool {
  proved require layout.blocks.has(placed)
  claim result == not is_out_of_sight(layout, placed, range.start, range.end)

  first = max(range.start, placed.sweep.start - layout.screen.height)
  last = min(range.end, placed.sweep.end)
  for scroll in max(first, 0)..=min(last, layout.max_scroll) {
    if is_in_sight(layout, placed, scroll) { return true }
  }

  false
}
