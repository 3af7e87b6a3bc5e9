// Turns an effect's anchors into the scroll positions between which it plays.
import ./look { Share, whole }
import ./screens { Screen, percent_of }
import ./stacking { Edge, Pixels, Slot }
import ./story { Anchor, Effect }

// Either end may lie outside the page.
pub data Range { start: Int, end: Int } where start <= end

pub fn Range.length(self) -> Int { @end - @start }

// The scroll position that's this far through the range.
pub fn Range.at(self, percent: Int) -> Int { @start + percent_of(@length(), percent) }

pub fn Range.progress(self, scroll: Int) -> Share {
  claim (result == whole) == (scroll >= @end)
  claim if scroll < @start { result == 0 }

  if scroll >= @end { return whole }
  if scroll <= @start { return 0 }
  (scroll - @start) * whole / @length()
}

// What anchors are measured against. `ids` has the id of the block in each slot.
pub data Ground { screen: Screen, ids: List<Int>, slots: List<Slot>, max_scroll: Pixels }
  where ids.size == slots.size

// The range starts and ends where the effect's anchors say.
pub spec fn Ground.is_range_of(self, effect: Effect, own: Slot, range: Range) -> Bool {
  @happens_at(effect.start, own, range.start) and match effect.end {
    :after(distance) => range.end - range.start == distance.pixels(@screen)
    :at(anchor) => any end: Int {
      @happens_at(anchor, own, end) and range.end == max(range.start, end)
    }
  }
}

// At this scroll position, less the anchor's offset, its event has just happened.
spec fn Ground.happens_at(self, anchor: Anchor, own: Slot, position: Int) -> Bool {
  slot = if anchor.block is some(id) and @ids.find(id) is some(i) { @slots[i] } else { own }
  line = percent_of(@screen.height, anchor.line)
  scroll = position - anchor.offset.pixels(@screen)
  match anchor.event {
    :top_reaches => has_just_reached(slot, :top, line, scroll)
    :middle_reaches => has_just_reached(slot, :middle, line, scroll)
    :bottom_reaches => has_just_reached(slot, :bottom, line, scroll)
    :pin_starts => scroll == slot.pin_start
    :pin_ends => scroll == slot.pin_start + slot.pin_distance
    :page_top => scroll == 0
    :page_bottom => scroll == @max_scroll
  }
}

spec fn has_just_reached(slot: Slot, edge: Edge, line: Int, scroll: Int) -> Bool {
  slot.edge_at(edge, scroll) == line and slot.edge_at(edge, scroll - 1) > line
}

// An effect whose anchors come in the wrong order has no length, and happens at once at its start.
pub fn Ground.range_of(self, effect: Effect, own: Slot) -> Range {
  claim @is_range_of(effect, own, result)
  claim result.start == @scroll_at(effect.start, own)
  claim if effect.end is :at(anchor) { result.end == max(result.start, @scroll_at(anchor, own)) }

  start = @scroll_at(effect.start, own)
  end = match effect.end {
    :at(anchor) => @scroll_at(anchor, own)
    :after(distance) => start + distance.pixels(@screen)
  }

  Range { start, end: max(start, end) }
}

// How far the end's anchor falls before the start, or 0 if they're in order.
pub fn Ground.shortfall_of(self, effect: Effect, own: Slot) -> Pixels {
  :at(anchor) = effect.end else return 0
  max(@scroll_at(effect.start, own) - @scroll_at(anchor, own), 0)
}

fn Ground.scroll_at(self, anchor: Anchor, own: Slot) -> Int {
  claim @happens_at(anchor, own, result)

  slot = @slot_of(anchor.block) else own
  line = percent_of(@screen.height, anchor.line)
  moment = match anchor.event {
    :top_reaches => slot.reaches(:top, line)
    :middle_reaches => slot.reaches(:middle, line)
    :bottom_reaches => slot.reaches(:bottom, line)
    :pin_starts => slot.pin_start
    :pin_ends => slot.pin_end()
    :page_top => 0
    :page_bottom => @max_scroll
  }

  moment + anchor.offset.pixels(@screen)
}

fn Ground.slot_of(self, block: Int?) -> Slot? { @slots[try @ids.find(try block)] }
