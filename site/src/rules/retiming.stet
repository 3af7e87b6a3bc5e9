// What dragging does to an effect. It changes offsets and never events, so the effect stays
// anchored on the other screens.
import ./layout { Timed }
import ./screens { Length, Screen, length_of }
import ./story { Distance, Effect }

pub type Handle = bar | keyframe(index: Size)

pub fn dragged(timed: Timed, handle: Handle, distance: Int, screen: Screen) -> Effect {
  length = timed.range.length()
  match handle {
    :bar => with_ends_moved(timed.effect, distance, distance, screen)
    :keyframe(0) => with_ends_moved(timed.effect, min(distance, length), 0, screen)
    :keyframe(index) if timed.effect.track.is_inner(index) =>
      with_keyframe_moved(timed.effect, index, 100 * distance / max(length, 1))
    :keyframe(_) => with_ends_moved(timed.effect, 0, max(distance, -length), screen)
  }
}

fn with_ends_moved(take effect: Effect, start_by: Int, end_by: Int, screen: Screen) -> Effect {
  effect.start.offset = longer(effect.start.offset, start_by, screen)
  match edit effect.end {
    :at(anchor) => anchor.offset = longer(anchor.offset, end_by, screen)
    :after(distance) => distance = at_least_zero(longer(distance, end_by - start_by, screen))
  }

  effect
}

fn with_keyframe_moved(take effect: Effect, index: Size, percent: Int) -> Effect {
  to = effect.track.keyframes[index].at + percent
  effect.track.move(index, to)
  effect
}

fn longer(length: Length, pixels: Int, screen: Screen) -> Length {
  length_of(length.pixels(screen) + pixels, length.unit, screen)
}

fn at_least_zero(length: Length) -> Distance { Length { ..length, amount: max(length.amount, 0) } }

// A distance that's enough to move any handle, though a keyframe moves by percents and an offset
// may be in vh.
pub fn nudge_size(timed: Timed, screen: Screen) -> Int {
  max(10, max(timed.range.length(), screen.height).ceil_div(100))
}
