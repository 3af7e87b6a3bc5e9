// Which scroll positions are the same moment of a story, on its three screens.
import ./anchors { Range }
import ./layout { Layout }
import ./previews { Preview }
import ./route { Route, Scrolls, are_in_step, fits_in }

// The previews are matched at both ends of each pin, and then, where there's room, as each other
// block is centered.
pub fn route_through(previews: [Preview]) -> Route {
  claim every i in 0..previews[0].layout.blocks.size {
    if is_one_story(previews) and is_pinned(previews, i) and keeps_its_turn(previews, i) {
      every side: Side {
        any stop in result.stops { is_at_pin(stop, previews, i, side) }
      }
    }
  }

  holds = holds_in(previews)
  bottom = Scrolls {
    phone: previews[0].layout.max_scroll,
    tablet: previews[1].layout.max_scroll,
    desktop: previews[2].layout.max_scroll,
  }

  needed = pin_stops(holds)
  prove every i, hold in holds {
    if is_one_story(previews) and keeps_its_turn(previews, i) {
      every other in holds {
        if other.is_pinned {
          are_in_step(other.start, hold.start)
            and are_in_step(other.end, hold.start)
            and are_in_step(other.start, hold.end)
            and are_in_step(other.end, hold.end)
        }
      }
    }
  }

  prove every i, hold in holds {
    if is_one_story(previews) and keeps_its_turn(previews, i) {
      fits_in(hold.start, needed, bottom) and fits_in(hold.end, needed, bottom)
    }
  }

  Route(bottom, needed, holds.map(hold => hold.start))
}

// Where a block stands still on each screen, as far as its page goes. With no pin, both ends are
// where it's centered.
type Hold { is_pinned: Bool, start: Scrolls, end: Scrolls }

fn holds_in(previews: [Preview]) -> List<Hold> {
  List.filled_by(previews[0].layout.blocks.size, i => hold_of(previews, i))
}

fn hold_of(previews: [Preview], i: Size) -> Hold {
  claim if is_one_story(previews) {
    result.is_pinned == is_pinned(previews, i)
      and is_at_pin(result.start, previews, i, :start)
      and is_at_pin(result.end, previews, i, :end)
  }

  (phone, tablet, desktop) = (held(previews[0], i), held(previews[1], i), held(previews[2], i))
  Hold {
    is_pinned: previews.any(preview => preview.layout.blocks[i].slot.pin_distance > 0),
    start: Scrolls { phone: phone.start, tablet: tablet.start, desktop: desktop.start },
    end: Scrolls { phone: phone.end, tablet: tablet.end, desktop: desktop.end },
  }
}

fn held(preview: Preview, i: Size) -> Range {
  (slot, bottom) = (preview.layout.blocks[i].slot, preview.layout.max_scroll)
  Range { start: min(slot.pin_start, bottom), end: min(slot.pin_end(), bottom) }
}

fn pin_stops(holds: [Hold]) -> List<Scrolls> {
  claim every hold in holds {
    if hold.is_pinned { result.has(hold.start) and result.has(hold.end) }
  }

  claim every stop in result {
    any hold in holds { hold.is_pinned and (stop == hold.start or stop == hold.end) }
  }

  holds.filter(hold => hold.is_pinned).flat_map(hold => [hold.start, hold.end])
}

pub type Side = start | end

// Where a block's pin starts or ends, or the bottom if the page ends first.
pub spec fn pin_at(page: Layout, i: Int, side: Side) -> Int {
  require 0 <= i < page.blocks.size

  slot = page.blocks[i].slot
  min(slot.pin_start + if side == :end { slot.pin_distance } else { 0 }, page.max_scroll)
}

// No other pin starts or ends before this one's start or end on one screen, and after it on
// another. The previews couldn't share both without one of them going back.
pub spec fn keeps_its_turn(previews: [Preview], i: Int) -> Bool {
  require is_one_story(previews) and 0 <= i < previews[0].layout.blocks.size

  every j in 0..previews[0].layout.blocks.size {
    if is_pinned(previews, j) {
      every mine: Side {
        every theirs: Side {
          (every it in previews { pin_at(it.layout, i, mine) <= pin_at(it.layout, j, theirs) })
            or (every it in previews { pin_at(it.layout, i, mine) >= pin_at(it.layout, j, theirs) })
        }
      }
    }
  }
}

pub spec fn is_one_story(previews: [Preview]) -> Bool {
  previews.size == 3
    and every preview in previews { preview.layout.blocks.size == previews[0].layout.blocks.size }
}

spec fn is_pinned(previews: [Preview], i: Int) -> Bool {
  require is_one_story(previews) and 0 <= i < previews[0].layout.blocks.size

  any preview in previews { preview.layout.blocks[i].slot.pin_distance > 0 }
}

spec fn is_at_pin(stop: Scrolls, previews: [Preview], i: Int, side: Side) -> Bool {
  require is_one_story(previews) and 0 <= i < previews[0].layout.blocks.size

  stop.phone == pin_at(previews[0].layout, i, side)
    and stop.tablet == pin_at(previews[1].layout, i, side)
    and stop.desktop == pin_at(previews[2].layout, i, side)
}
