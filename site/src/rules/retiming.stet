// What dragging does to an effect. It changes offsets and never events, so the effect stays
// anchored on the other screens.
import ./layout { Timed }
import ./screens { Length, Screen, length_of }
import ./story { Distance, Effect }

pub type Handle = bar | keyframe(index: Size)

pub fn dragged(timed: Timed, handle: Handle, distance: Int, screen: Screen) -> Effect {
  length = timed.range.length()
  match handle {
    :bar => with_ends_moved(timed, distance, distance, screen)
    :keyframe(0) => with_ends_moved(timed, min(distance, length), 0, screen)
    :keyframe(index) if timed.effect.track.is_inner(index) =>
      with_keyframe_moved(timed.effect, index, 100 * distance / max(length, 1))
    :keyframe(_) => with_ends_moved(timed, 0, max(distance, -length), screen)
  }
}

fn with_ends_moved(timed: Timed, start_by: Int, end_by: Int, screen: Screen) -> Effect {
  // For the range to grow, its end's anchor first has to come to where that end is drawn.
  catch_up = if end_by > start_by { timed.shortfall } else { 0 }
  var effect = timed.effect
  effect.start.offset = longer(effect.start.offset, start_by, screen)
  match edit effect.end {
    :at(anchor) => anchor.offset = longer(anchor.offset, catch_up + end_by, screen)
    :after(distance) => distance = at_least_zero(longer(distance, end_by - start_by, screen))
  }

  effect
}

fn with_keyframe_moved(take effect: Effect, index: Size, percent: Int) -> Effect {
  to = effect.track.keyframes[index].at + percent
  effect.track.move(index, to)
  effect
}

fn longer(length: Length, pixels: Int, screen: Screen) -> Length {
  length_of(length.pixels(screen) + pixels, length.unit, screen)
}

fn at_least_zero(length: Length) -> Distance { Length { ..length, amount: max(length.amount, 0) } }

// A distance that's enough to move any handle, though a keyframe moves by percents and an offset
// may be in vh.
pub fn nudge_size(timed: Timed, screen: Screen) -> Int {
  max(10, max(timed.range.length(), screen.height).ceil_div(100))
}
