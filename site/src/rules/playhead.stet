// The one scroll position that all three previews follow.
import ./previews { Outcome }
import ./matching { is_one_story, keeps_its_turn, pin_at, route_through }
import ./route { Scrolls, stays_in_step }
import ./screens { Device }

// A scroll position on the screen that was moved last. It keeps nothing of the way there.
pub data Playhead { device: Device = :phone, scroll: Int = 0 }

pub fn Playhead.at(outcome: Outcome, scroll: Int) -> Playhead {
  Playhead { device: outcome.device, scroll: scroll.clamp(0, outcome.layout.max_scroll) }
}

pub fn Playhead.scrolls(self, outcomes: [Outcome]) -> Scrolls {
  claim result.on(@device) == @scroll.clamp(0, outcomes[Int(@device)].layout.max_scroll)

  // The previews are at the top together, and at the bottom together.
  claim if @scroll <= 0 {
    result == Scrolls {}
  } else if @scroll >= outcomes[Int(@device)].layout.max_scroll {
    every device: Device { result.on(device) == outcomes[Int(device)].layout.max_scroll }
  }

  route_through(outcomes).at(@device, @scroll)
}

pub fn Playhead.scroll_on(self, outcomes: [Outcome], device: Device) -> Int {
  claim 0 <= result <= outcomes[Int(device)].layout.max_scroll
  claim if device == @device {
    result == @scroll.clamp(0, outcomes[Int(device)].layout.max_scroll)
  }

  @scrolls(outcomes).on(device)
}

pub fn Playhead.moved(self, outcomes: [Outcome], device: Device, distance: Int) -> Playhead {
  // Taking over here would pull the others back, with nothing having been scrolled.
  if distance == 0 or outcomes[Int(device)].layout.max_scroll == 0 { return self }

  Playhead.at(outcomes[Int(device)], @scroll_on(outcomes, device) + distance)
}

// A preview moves by the distance that it's scrolled, as far as its page goes, and no other preview
// moves the opposite way.
pub proof fn previews_go_the_way_asked(
  outcomes: [Outcome],
  from: Playhead,
  device: Device,
  distance: Int,
) {
  require outcomes.map(outcome => outcome.device) == Device.all

  claim if from.moved(outcomes, device, distance) returns to {
    if from.scrolls(outcomes) returns before {
      if to.scrolls(outcomes) returns after {
        after.on(device)
            == max(0, min(before.on(device) + distance, outcomes[Int(device)].layout.max_scroll))
          and (distance < 0 or before.is_up_to(after))
          and (distance > 0 or after.is_up_to(before))
      }
    }
  }

  if from.moved(outcomes, device, distance) returns to {
    if route_through(outcomes) returns way {
      stays_in_step(way, from.device, from.scroll, to.device, to.scroll)
    }
  }
}

// Take any two playheads, and scroll a preview any distance from each, up or down. If it ends at
// the same position both times, the playheads are the same, and so is all that's drawn from them.
pub proof fn direction_makes_no_difference(
  outcomes: [Outcome],
  device: Device,
  first: (Playhead, Int),
  second: (Playhead, Int),
) {
  require outcomes.map(outcome => outcome.device) == Device.all
  require first.1 != 0 and second.1 != 0 and outcomes[Int(device)].layout.max_scroll > 0

  claim if first.0.moved(outcomes, device, first.1) returns one {
    if second.0.moved(outcomes, device, second.1) returns other {
      if one.scroll_on(outcomes, device) returns position {
        if other.scroll_on(outcomes, device) returns other_position {
          if position == other_position { one == other }
        }
      }
    }
  }
}

// That leaves out a page that's too short to scroll, and a scroll of no distance. Neither moves any
// preview, in either direction.
pub proof fn an_idle_scroll_moves_no_preview(
  outcomes: [Outcome],
  from: Playhead,
  device: Device,
  distance: Int,
) {
  require outcomes.map(outcome => outcome.device) == Device.all
  require outcomes[Int(device)].layout.max_scroll == 0 or distance == 0

  claim from.moved(outcomes, device, distance) == from
  claim if from.scrolls(outcomes) returns before {
    from.moved(outcomes, device, distance).scrolls(outcomes) == before
  }
}

// Between any two playheads, no preview goes up while another goes down. That holds even as one
// preview takes over from another.
pub proof fn previews_move_one_way(
  outcomes: [Outcome],
  from: Playhead,
  to: Playhead,
  one: Device,
  other: Device,
) {
  claim if from.scrolls(outcomes) returns before {
    if to.scrolls(outcomes) returns after {
      if after.on(one) > before.on(one) { after.on(other) >= before.on(other) }
    }
  }

  if route_through(outcomes) returns way {
    stays_in_step(way, from.device, from.scroll, to.device, to.scroll)
  }
}

// While one preview is partway through a pin, every other is in that pin too, or at its bottom if
// its page ends before the pin starts.
pub proof fn previews_share_each_pin(
  outcomes: [Outcome],
  playhead: Playhead,
  i: Size,
  one: Device,
  other: Device,
) {
  require is_one_story(outcomes) and i < outcomes[0].layout.blocks.size
  require keeps_its_turn(outcomes, i)

  spec here = outcomes[Int(one)].layout
  spec there = outcomes[Int(other)].layout
  claim if playhead.scrolls(outcomes) returns shown {
    if pin_at(here, i, :start) < shown.on(one) < pin_at(here, i, :end) {
      pin_at(there, i, :start) <= shown.on(other) <= pin_at(there, i, :end)
    }
  }
}
