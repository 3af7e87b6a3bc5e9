// Stacks pieces down a page, and says where each one is at any scroll position. Every distance is
// in whole pixels, so "exactly" needs no tolerance.

pub type Pixels = Int where it >= 0

pub type Edge = top | middle | bottom

// How far this edge is from the top of something that's `height` tall. The middle rounds as an
// anchor's line at 50% does, or a block pinned there would miss that line by a pixel.
pub fn Edge.depth(self, height: Pixels) -> Pixels {
  claim if self == :top { result == 0 }
  claim if self == :middle { height <= 2 * result <= height + 1 }
  claim if self == :bottom { result == height }

  match self {
    :top => 0
    :middle => (height + 1) / 2
    :bottom => height
  }
}

// A piece is pinned once its `pin_edge` meets the same edge of the screen. One that isn't pinned
// has a distance of 0.
pub data Piece { height: Pixels, pin_edge: Edge = :middle, pin_distance: Pixels = 0 }

// A piece's place on the page. It stands still from the scroll position `pin_start`.
pub data Slot { top: Int, height: Pixels, pin_start: Pixels, pin_distance: Pixels }

pub data Stack { slots: List<Slot>, height: Int }

// How much of the page these pieces take, with a gap above, between and below them.
pub spec fn room_for(pieces: [Piece], gap: Int) -> Int {
  gap + pieces.sum(piece => piece.height + piece.pin_distance + gap)
}

// The pin begins as this edge meets the screen's, or at once if the page opens with it past there.
pub spec fn Slot.is_held_at(self, edge: Edge, screen_height: Pixels) -> Bool {
  left_to_rise = @top - @pin_start + edge.depth(@height) - edge.depth(screen_height)
  left_to_rise == 0 or (left_to_rise < 0 and @pin_start == 0)
}

pub fn stack(pieces: [Piece], gap: Pixels, screen_height: Pixels) -> Stack {
  claim result.slots.size == pieces.size and result.height == room_for(pieces, gap)
  claim every i, slot in result.slots {
    slot.top == room_for(pieces[..i], gap)
      and slot.height == pieces[i].height
      and slot.pin_distance == pieces[i].pin_distance
      and slot.is_held_at(pieces[i].pin_edge, screen_height)
  }

  var slots = List<Slot>(), top: Int = gap
  for piece in pieces {
    meeting = top + piece.pin_edge.depth(piece.height) - piece.pin_edge.depth(screen_height)

    // A piece that's already past its line when the page opens is held where it is.
    pin_start = max(meeting, 0)
    slots.push(Slot { top, height: piece.height, pin_start, pin_distance: piece.pin_distance })
    top += piece.height + piece.pin_distance + gap
  }

  Stack { slots, height: top }
}

pub fn Slot.pin_end(self) -> Int {
  claim result - @pin_start == @pin_distance

  @pin_start + @pin_distance
}

// How far the piece's top is below the top of the screen.
pub fn Slot.top_at(self, scroll: Int) -> Int {
  claim result == @edge_at(:top, scroll)

  @top - scroll + (scroll - @pin_start).clamp(0, @pin_distance)
}

// A piece stands still while it's pinned. At all other times it moves with the page, so it never
// jumps.
pub proof fn moves_smoothly(slot: Slot, scroll: Int) {
  spec is_pinned = slot.pin_start <= scroll < slot.pin_start + slot.pin_distance
  claim slot.edge_at(:top, scroll) - slot.edge_at(:top, scroll + 1) == if is_pinned { 0 } else { 1 }
}

// How far an edge is below the top of the screen: before the pin, during it and after it.
pub spec fn Slot.edge_at(self, edge: Edge, scroll: Int) -> Int {
  risen = if scroll <= @pin_start { scroll } else { max(@pin_start, scroll - @pin_distance) }
  @top + edge.depth(@height) - risen
}

// The first scroll position at which an edge is `line` pixels below the top of the screen. It's
// negative if the edge is above that line when the page opens.
pub fn Slot.reaches(self, edge: Edge, line: Int) -> Int {
  claim @top_at(result) + edge.depth(@height) == line
  claim every scroll: Int {
    if scroll < result { @top_at(scroll) + edge.depth(@height) > line }
  }

  unpinned = @top + edge.depth(@height) - line
  if unpinned <= @pin_start { unpinned } else { unpinned + @pin_distance }
}
