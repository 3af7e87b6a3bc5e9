// When all of a block can be seen. areas.stet has the geometry, and showing.stet finds where to
// scroll to a cut word.
//
// There are three ways of being seen at one scroll position. From least to most, a block is:
// - "in sight" if some of it is drawn on the screen, however faintly, even under another block
//   (sight.stet);
// - "shown whole" if it's opaque, unwiped, wholly on the screen and under no picture;
// - "fully visible" if it's shown whole and, if it's text, overlaps no other text. A single line of
//   a text can be fully visible when the rest isn't (lines.stet).
//
// Each block also has three stretches of the page:
// - Its "passage" is the scroll positions at which it's on the screen, leaving out its effects. The
//   timeline draws that as "on screen" (passages.stet).
// - Its "widest passage" adds the furthest that its effects move it, so it's never shown whole at
//   any other position. That bounds the searches here.
// - Its "sweep" counts pixels down the page, and not scroll positions. It allows for growing too,
//   so no part of the block is ever drawn outside it (layout.stet). That bounds the searches for a
//   line, for a block in sight and for whatever overlaps another.
import ./anchors { Range }
import ./areas { Blockers, drawn_area, is_drawn_at, is_obscured, is_on_screen }
import ./layout { Appearance, Layout, Placed }
import ./look { Look, whole }
import ./passages { centering_scroll, widest_passage }

// The block is shown whole, and if it's text, it overlaps no other text.
pub fn is_fully_visible(layout: Layout, placed: Placed, scroll: Int) -> Bool {
  claim result == (shows_whole(layout, placed, scroll) and is_clear_of_text(layout, placed, scroll))

  is_shown_clear_of(:pictures_and_text, layout, placed, scroll)
}

// The block is opaque, none of it is wiped away or under a picture, and it's wholly on the screen.
pub fn is_shown_whole(layout: Layout, placed: Placed, scroll: Int) -> Bool {
  claim result == shows_whole(layout, placed, scroll)

  // The same in plain pixels, for a block whose effects are at rest.
  claim if every timed in placed.effects { timed.look_at(scroll) == Look {} } {
    result
      == (0 <= placed.slot.top_at(scroll) <= layout.screen.height - placed.extent.height
        and 0 <= placed.extent.left <= layout.screen.width - placed.extent.width
        and is_uncovered(layout, placed, scroll))
  }

  is_shown_clear_of(:pictures, layout, placed, scroll)
}

fn is_shown_clear_of(blockers: Blockers, layout: Layout, placed: Placed, scroll: Int) -> Bool {
  seen = placed.appearance(layout.screen, scroll)
  seen.opacity == whole
    and seen.cover == 0
    and is_on_screen(layout, placed, seen)
    and not is_obscured(layout, placed, drawn_area(placed, seen), blockers, scroll)
}

spec fn shows_whole(layout: Layout, placed: Placed, scroll: Int) -> Bool {
  (every timed in placed.effects {
    timed.look_at(scroll).opacity == whole and timed.look_at(scroll).cover == 0
  })
    and is_uncovered(layout, placed, scroll)
    and has_every_edge_on_screen(layout, placed, placed.appearance(layout.screen, scroll))
}

// Scaling moves each edge out by half of what the block grows, and each has that much room.
spec fn has_every_edge_on_screen(layout: Layout, placed: Placed, seen: Appearance) -> Bool {
  right = layout.screen.width - seen.left - placed.extent.width
  below = layout.screen.height - seen.top - placed.extent.height
  placed.extent.width * (seen.scale - whole) <= 2 * whole * min(seen.left, right)
    and placed.extent.height * (seen.scale - whole) <= 2 * whole * min(seen.top, below)
}

// A block is drawn over those above it on the page. No picture is drawn over any point of this one.
spec fn is_uncovered(layout: Layout, placed: Placed, scroll: Int) -> Bool {
  every other in layout.blocks {
    if other.content is :picture(_) and other.slot.top > placed.slot.top {
      is_apart_from(layout, placed, other, scroll)
    }
  }
}

// If this is text, no other text is drawn at any point of it, whichever of the two is on top.
spec fn is_clear_of_text(layout: Layout, placed: Placed, scroll: Int) -> Bool {
  every other in layout.blocks {
    if placed.content is :words(_) and other.content is :words(_) and other.id != placed.id {
      is_apart_from(layout, placed, other, scroll)
    }
  }
}

spec fn is_apart_from(layout: Layout, placed: Placed, other: Placed, scroll: Int) -> Bool {
  if other.appearance(layout.screen, scroll) returns other_seen {
    not share_a_point(placed, placed.appearance(layout.screen, scroll), other, other_seen)
  }
}

spec fn share_a_point(
  one: Placed,
  seen: Appearance,
  other: Placed,
  other_seen: Appearance,
) -> Bool {
  any x: Int {
    any y: Int {
      is_drawn_at(one, seen, x, y) and is_drawn_at(other, other_seen, x, y)
    }
  }
}

pub spec fn is_never_fully_visible(layout: Layout, placed: Placed) -> Bool {
  opaque

  every scroll in 0..=layout.max_scroll {
    if is_fully_visible(layout, placed, scroll) returns is_visible { not is_visible }
  }
}

pub fn is_ever_fully_visible(layout: Layout, placed: Placed) -> Bool {
  claim result == not is_never_fully_visible(layout, placed)

  // Most blocks can be seen when they're centered, so the search begins there.
  centered = centering_scroll(layout, placed)
  within = widest_passage(layout, placed)
  for scroll in centered..=within.end {
    if is_fully_visible(layout, placed, scroll) { return true }
  }

  for scroll in reverse within.start..centered {
    if is_fully_visible(layout, placed, scroll) { return true }
  }

  false
}

pub spec fn is_never_shown_whole(layout: Layout, placed: Placed) -> Bool {
  opaque

  every scroll in 0..=layout.max_scroll {
    if is_shown_whole(layout, placed, scroll) returns is_shown { not is_shown }
  }
}

pub fn is_ever_shown_whole(layout: Layout, placed: Placed) -> Bool {
  claim result == not is_never_shown_whole(layout, placed)

  within = widest_passage(layout, placed)
  for scroll in within.start..=within.end {
    if is_shown_whole(layout, placed, scroll) { return true }
  }

  false
}

// The parts of the page in which a block is fully visible. Each includes both of its ends.
pub fn visible_spans(layout: Layout, placed: Placed) -> List<Range> {
  // The timeline never marks a position at which the block isn't fully visible.
  claim every span in result {
    every scroll in span.start..=span.end { is_fully_visible(layout, placed, scroll) }
  }

  // It marks every position at which the block is.
  claim every scroll in 0..=layout.max_scroll {
    if is_fully_visible(layout, placed, scroll) returns true {
      any span in result { span.start <= scroll <= span.end }
    }
  }

  var spans = List<Range>()
  within = widest_passage(layout, placed)
  for scroll in within.start..=within.end {
    if not is_fully_visible(layout, placed, scroll) { continue }
    if edit spans.last() is some(span) and span.end == scroll - 1 {
      span.end = scroll
    } else {
      spans.push(Range { start: scroll, end: scroll })
    }
  }

  spans
}
