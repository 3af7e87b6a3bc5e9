// The scroll positions at which a block goes by. visibility.stet tells the terms apart.
import ./anchors { Range }
import ./areas { is_on_screen }
import ./layout { Layout, Placed }
import ./look { whole }

// The scroll position that brings a block nearest to the middle of the screen.
pub fn centering_scroll(layout: Layout, placed: Placed) -> Int {
  placed.slot.reaches(:middle, (layout.screen.height + 1) / 2).clamp(0, layout.max_scroll)
}

// From when a block comes onto the screen until it has left, if no effect moves it.
pub fn passage(layout: Layout, placed: Placed) -> Range {
  Range {
    start: placed.slot.reaches(:top, layout.screen.height).clamp(0, layout.max_scroll),
    end: placed.slot.reaches(:bottom, 0).clamp(0, layout.max_scroll),
  }
}

// The part of the page in which a block could be fully visible, wherever its effects move it.
pub fn widest_passage(layout: Layout, placed: Placed) -> Range {
  claim 0 <= result.start and result.end <= layout.max_scroll
  claim every scroll in 0..=layout.max_scroll {
    if placed.appearance(layout.screen, scroll) returns seen {
      if is_on_screen(layout, placed, seen) returns true { result.start <= scroll <= result.end }
    }
  }

  leeway =
    placed.effects.sum(timed => timed.effect.track.furthest_move()) * layout.screen.height / whole
  first = placed.slot.top - layout.screen.height - leeway
  last = placed.slot.top + placed.slot.pin_distance + placed.extent.height + leeway
  Range { start: first.clamp(0, layout.max_scroll), end: last.clamp(0, layout.max_scroll) }
}
