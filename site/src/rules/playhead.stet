// The one scroll position that all three previews follow.
import ./findings { Outcome }
import ./layout { Layout }
import ./screens { Device }

// Pages differ in length from screen to screen, so one can't copy another's pixels. They're matched
// at each block's arrival and each pin's end, and move in proportion between those.
pub fn matching_scroll(from: Layout, scroll: Int, to: Layout) -> Int {
  claim 0 <= result <= to.max_scroll
  claim if scroll <= 0 { result == 0 } else if scroll >= from.max_scroll { result == to.max_scroll }

  if scroll <= 0 { return 0 }
  if scroll >= from.max_scroll { return to.max_scroll }

  bottom = Match { here: from.max_scroll, there: to.max_scroll }
  var previous = Match { here: 0, there: 0 }
  for next in landmarks(from, to) {
    if not (previous.is_before(next) and next.is_before(bottom)) { continue }
    if scroll <= next.here { return between(previous, next, scroll) }
    previous = next
  }

  between(previous, bottom, scroll)
}

// The same moment of a story, on two screens.
type Match { here: Int, there: Int }

fn Match.is_before(self, other: Match) -> Bool { @here < other.here and @there < other.there }

fn landmarks(from: Layout, to: Layout) -> List<Match> {
  var found = List<Match>()
  for i, placed in from.blocks {
    other = to.blocks[i].slot
    found.push(Match { here: placed.slot.pin_start, there: other.pin_start })
    found.push(Match { here: placed.slot.pin_end(), there: other.pin_end() })
  }

  found
}

fn between(low: Match, high: Match, scroll: Int) -> Int {
  low.there + (high.there - low.there) * (scroll - low.here) / (high.here - low.here)
}

// A scroll position on the screen that was moved last. It keeps nothing of the way there.
pub data Playhead { device: Device = :phone, scroll: Int = 0 }

pub fn Playhead.at(outcome: Outcome, scroll: Int) -> Playhead {
  Playhead { device: outcome.device, scroll: scroll.clamp(0, outcome.layout.max_scroll) }
}

pub fn Playhead.scroll_on(self, outcomes: [Outcome], device: Device) -> Int {
  claim 0 <= result <= outcomes[Int(device)].layout.max_scroll

  page = outcomes[Int(device)].layout
  if device == @device { return @scroll.clamp(0, page.max_scroll) }
  matching_scroll(outcomes[Int(@device)].layout, @scroll, page)
}

pub fn Playhead.moved(self, outcomes: [Outcome], device: Device, distance: Int) -> Playhead {
  Playhead.at(outcomes[Int(device)], @scroll_on(outcomes, device) + distance)
}

// Take any two playheads, and scroll a preview any distance from each, up or down. If it ends at
// the same position both times, the playheads are the same, and so is all that's drawn from them.
pub proof fn direction_makes_no_difference(
  outcomes: [Outcome],
  device: Device,
  first: (Playhead, Int),
  second: (Playhead, Int),
) {
  require outcomes.map(outcome => outcome.device) == Device.all

  claim if first.0.moved(outcomes, device, first.1) returns one {
    if second.0.moved(outcomes, device, second.1) returns other {
      if one.scroll_on(outcomes, device) == other.scroll_on(outcomes, device) { one == other }
    }
  }
}
