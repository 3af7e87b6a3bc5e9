// The one scroll position that all three previews follow.
import ./matching { is_one_story, keeps_its_turn, pin_at, route_through }
import ./previews { Preview }
import ./route { Scrolls, stays_in_step }
import ./screens { Device }

// A scroll position on the screen that was moved last. It keeps nothing of the way there.
pub data Playhead { device: Device = :phone, scroll: Int = 0 }

pub fn Playhead.at(preview: Preview, scroll: Int) -> Playhead {
  Playhead { device: preview.device, scroll: scroll.clamp(0, preview.layout.max_scroll) }
}

pub fn Playhead.scrolls(self, previews: [Preview]) -> Scrolls {
  claim result.on(@device) == @scroll.clamp(0, previews[Int(@device)].layout.max_scroll)

  // The previews are at the top together, and at the bottom together.
  claim if @scroll <= 0 {
    result == Scrolls {}
  } else if @scroll >= previews[Int(@device)].layout.max_scroll {
    every device: Device { result.on(device) == previews[Int(device)].layout.max_scroll }
  }

  route_through(previews).at(@device, @scroll)
}

pub fn Playhead.scroll_on(self, previews: [Preview], device: Device) -> Int {
  claim 0 <= result <= previews[Int(device)].layout.max_scroll
  claim if device == @device {
    result == @scroll.clamp(0, previews[Int(device)].layout.max_scroll)
  }

  @scrolls(previews).on(device)
}

pub fn Playhead.moved(self, previews: [Preview], device: Device, distance: Int) -> Playhead {
  // Taking over here would pull the others back, with nothing having been scrolled.
  if distance == 0 or previews[Int(device)].layout.max_scroll == 0 { return self }

  Playhead.at(previews[Int(device)], @scroll_on(previews, device) + distance)
}

// A preview moves by the distance that it's scrolled, as far as its page goes, and no other preview
// moves the opposite way.
pub proof fn previews_go_the_way_asked(
  previews: [Preview],
  from: Playhead,
  device: Device,
  distance: Int,
) {
  require previews.map(preview => preview.device) == Device.all

  claim if from.moved(previews, device, distance) returns to {
    if from.scrolls(previews) returns before {
      if to.scrolls(previews) returns after {
        after.on(device)
            == max(0, min(before.on(device) + distance, previews[Int(device)].layout.max_scroll))
          and (distance < 0 or before.is_up_to(after))
          and (distance > 0 or after.is_up_to(before))
      }
    }
  }

  if from.moved(previews, device, distance) returns to {
    if route_through(previews) returns way {
      stays_in_step(way, from.device, from.scroll, to.device, to.scroll)
    }
  }
}

// Take any two playheads, and scroll a preview any distance from each, up or down. If it ends at
// the same position both times, the playheads are the same, and so is all that's drawn from them.
pub proof fn direction_makes_no_difference(
  previews: [Preview],
  device: Device,
  first: (Playhead, Int),
  second: (Playhead, Int),
) {
  require previews.map(preview => preview.device) == Device.all
  require first.1 != 0 and second.1 != 0 and previews[Int(device)].layout.max_scroll > 0

  claim if first.0.moved(previews, device, first.1) returns one {
    if second.0.moved(previews, device, second.1) returns other {
      if one.scroll_on(previews, device) returns position {
        if other.scroll_on(previews, device) returns other_position {
          if position == other_position { one == other }
        }
      }
    }
  }
}

// That leaves out a page that's too short to scroll, and a scroll of no distance. Neither moves any
// preview, in either direction.
pub proof fn an_idle_scroll_moves_no_preview(
  previews: [Preview],
  from: Playhead,
  device: Device,
  distance: Int,
) {
  require previews.map(preview => preview.device) == Device.all
  require previews[Int(device)].layout.max_scroll == 0 or distance == 0

  claim from.moved(previews, device, distance) == from
  claim if from.scrolls(previews) returns before {
    from.moved(previews, device, distance).scrolls(previews) == before
  }
}

// Between any two playheads, no preview goes up while another goes down. That holds even as one
// preview takes over from another.
pub proof fn previews_move_one_way(
  previews: [Preview],
  from: Playhead,
  to: Playhead,
  one: Device,
  other: Device,
) {
  claim if from.scrolls(previews) returns before {
    if to.scrolls(previews) returns after {
      if after.on(one) > before.on(one) { after.on(other) >= before.on(other) }
    }
  }

  if route_through(previews) returns way {
    stays_in_step(way, from.device, from.scroll, to.device, to.scroll)
  }
}

// While one preview is partway through a pin, every other is in that pin too, or at its bottom if
// its page ends before the pin starts.
pub proof fn previews_share_each_pin(
  previews: [Preview],
  playhead: Playhead,
  i: Size,
  one: Device,
  other: Device,
) {
  require is_one_story(previews) and i < previews[0].layout.blocks.size
  require keeps_its_turn(previews, i)

  spec here = previews[Int(one)].layout
  spec there = previews[Int(other)].layout
  claim if playhead.scrolls(previews) returns shown {
    if pin_at(here, i, :start) < shown.on(one) < pin_at(here, i, :end) {
      pin_at(there, i, :start) <= shown.on(other) <= pin_at(there, i, :end)
    }
  }
}
