import ./findings { try_everywhere }
import ./fixtures { large, small, space }
import ./layout { lay_out }
import ./screens { Screen, Screens, px, vh }
import ./stacking { Edge }
import ./story { Block, Pin, Story }

// The pin runs from 912 to 1212 of 2124 on the phone, and from 824 to 1324 of 2148 on the desktop.
fn pinned_page() -> List<Outcome> {
  pinned = Block { ..space(2, 200), pin: Pin { distance: vh(50) } }
  try_everywhere(Story {
    blocks: [space(1, 1000), pinned, space(3, 1000)],
    screens: Screens { phone: small, desktop: large },
  })
}

test "the previews go through a pin together, and reach the bottom together" {
  on_desktop = [0, 912, 1062, 1212, 2124].map(
    scroll => Playhead { device: :phone, scroll }.scroll_on(pinned_page(), :desktop)
  )
  expect on_desktop == [0, 824, 1074, 1324, 2148]
}

test "another preview takes over from where it's showing" {
  moved = Playhead { device: :phone, scroll: 912 }.moved(pinned_page(), :desktop, 10)
  expect moved == Playhead { device: :desktop, scroll: 834 }
}

test "scrolling past an end isn't remembered" {
  page = pinned_page()
  expect Playhead {}.moved(page, :phone, 9000).moved(page, :phone, -4).scroll == 2120
  expect Playhead {}.moved(page, :phone, -9000).moved(page, :phone, 4).scroll == 4
}

test "a preview never goes up while another goes down" (
  parts: List<(u8, u8, Edge)>,
  one: Screen,
  other: Screen,
  at: u16,
) {
  blocks = parts.map(((height, held, edge)) => Block {
    ..space(1, Int(height) * 5),
    pin: Pin { edge, distance: vh(held) },
  })

  (from, to) = (lay_out(blocks, one), lay_out(blocks, other))
  for scroll in landmarks(from, to).map(it => it.here) + [Int(at) % (from.max_scroll + 1)] {
    expect matching_scroll(from, scroll, to) <= matching_scroll(from, scroll + 1, to)
  }
}
