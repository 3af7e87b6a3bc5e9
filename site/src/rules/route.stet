// The way down three pages at once. They differ in length, so one can't copy another's pixels. They
// arrive at each stop together, and move in proportion between stops.
import ./screens { Device }

// A scroll position for each preview.
pub data Scrolls { phone: Int = 0, tablet: Int = 0, desktop: Int = 0 }

pub fn Scrolls.on(self, device: Device) -> Int {
  match device {
    :phone => @phone
    :tablet => @tablet
    :desktop => @desktop
  }
}

pub fn Scrolls.is_up_to(self, other: Scrolls) -> Bool {
  @phone <= other.phone and @tablet <= other.tablet and @desktop <= other.desktop
}

fn Scrolls.is_before(self, other: Scrolls) -> Bool {
  @phone < other.phone and @tablet < other.tablet and @desktop < other.desktop
}

// On the way from one to the other, no preview goes up while another goes down.
pub spec fn are_in_step(a: Scrolls, b: Scrolls) -> Bool { a.is_up_to(b) or b.is_up_to(a) }

pub type Route { pub readonly stops: List<Scrolls> }
  claim @stops.size >= 2 and @stops[0] == Scrolls {}
  claim every later in 0..@stops.size {
    every earlier in 0..later { @stops[earlier].is_up_to(@stops[later]) }
  }

// A preview will wait or skip ahead for a stop that's `needed`, but not for one that's only
// `wanted`. If two needed stops come in different orders on two screens, the first in the list is
// kept.
pub fn Route.new(bottom: Scrolls, needed: [Scrolls], wanted: [Scrolls]) -> Route {
  require Scrolls {}.is_up_to(bottom)
  claim result.bottom() == bottom
  claim every stop in needed {
    if fits_in(stop, needed, bottom) { result.stops.has(stop) }
  }

  var route = Route { stops: [Scrolls {}, bottom] }
  for at, added in needed {
    invariant route.bottom() == bottom
    invariant every stop in route.stops { stop == Scrolls {} or stop == bottom or needed.has(stop) }
    invariant every stop in needed[..at] {
      if fits_in(stop, needed, bottom) { route.stops.has(stop) }
    }

    route.add(added)
  }

  for added in wanted {
    if route.has_room_for(added) { route.add(added) }
  }

  route
}

// The stop is within the pages, and has the same place among the others on every screen.
pub spec fn fits_in(stop: Scrolls, others: [Scrolls], bottom: Scrolls) -> Bool {
  Scrolls {}.is_up_to(stop)
    and stop.is_up_to(bottom)
    and every other in others { are_in_step(other, stop) }
}

pub fn Route.bottom(self) -> Scrolls { @stops[@stops.size - 1] }

// A stop is only left out if one preview would have to go back for it.
fn Route.add(edit self, added: Scrolls) {
  claim @bottom() == old @bottom()
  claim every stop in old @stops { @stops.has(stop) }
  claim every stop in @stops { stop == added or (old @stops).has(stop) }
  claim if Scrolls {}.is_up_to(added) and added.is_up_to(@bottom()) {
    if every stop in old @stops { are_in_step(stop, added) } { @stops.has(added) }
  }

  next = @stops.find_where(stop => added.is_up_to(stop)) else return
  if next > 0 and @stops[next - 1].is_up_to(added) { @stops.insert(next, added) }
}

// Whether all three previews would keep moving on both sides of this stop.
fn Route.has_room_for(self, added: Scrolls) -> Bool {
  @stops.all(stop => stop.is_before(added) or added.is_before(stop))
}

// Where all three previews are, when one of them is scrolled to a position.
pub fn Route.at(self, device: Device, scroll: Int) -> Scrolls {
  claim result.on(device) == scroll.clamp(0, @bottom().on(device))
  claim Scrolls {}.is_up_to(result) and result.is_up_to(@bottom())
  claim every stop in @stops { are_in_step(stop, result) }

  if scroll <= 0 { return Scrolls {} }
  if scroll >= @bottom().on(device) { return @bottom() }

  next = @next_stop(device, scroll)
  between(@stops[next - 1], @stops[next], device, scroll)
}

pub proof fn stays_in_step(
  route: Route,
  device: Device,
  scroll: Int,
  other: Device,
  other_scroll: Int,
) {
  claim are_in_step(route.at(device, scroll), route.at(other, other_scroll))

  if 0 < scroll < route.bottom().on(device) and 0 < other_scroll < route.bottom().on(other) {
    next = route.next_stop(device, scroll)
    if next == route.next_stop(other, other_scroll) {
      (low, high) = (route.stops[next - 1], route.stops[next])
      (a, b) = (scroll - low.on(device), high.on(device) - low.on(device))
      (c, d) = (other_scroll - low.on(other), high.on(other) - low.on(other))
      shares_keep_order(high.phone - low.phone, a, b, c, d)
      shares_keep_order(high.tablet - low.tablet, a, b, c, d)
      shares_keep_order(high.desktop - low.desktop, a, b, c, d)
    }
  }
}

// Of the fractions a/b and c/d, the smaller never takes more of a length, even when rounded.
proof fn shares_keep_order(length: Int, a: Int, b: Int, c: Int, d: Int) {
  require length >= 0 and a > 0 and b > 0 and c > 0 and d > 0

  spec first = length * a / b
  spec second = length * c / d
  claim if a * d <= c * b { first <= second } else { second <= first }

  prove first * b * d <= length * a * d < (first + 1) * b * d
}

fn Route.next_stop(self, device: Device, scroll: Int) -> Size {
  require 0 < scroll <= @bottom().on(device)
  claim 0 < result < @stops.size
  claim @stops[result - 1].on(device) < scroll <= @stops[result].on(device)

  @stops.find_where(stop => stop.on(device) >= scroll) else panic("the last stop is at the bottom")
}

fn between(low: Scrolls, high: Scrolls, device: Device, scroll: Int) -> Scrolls {
  require low.is_up_to(high) and low.on(device) < scroll <= high.on(device)
  claim low.is_up_to(result) and result.is_up_to(high) and result.on(device) == scroll

  (done, length) = (scroll - low.on(device), high.on(device) - low.on(device))
  Scrolls {
    phone: low.phone + (high.phone - low.phone) * done / length,
    tablet: low.tablet + (high.tablet - low.tablet) * done / length,
    desktop: low.desktop + (high.desktop - low.desktop) * done / length,
  }
}
