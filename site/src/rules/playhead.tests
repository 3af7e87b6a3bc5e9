import ./fixtures { large, small, space }
import ./previews { previews_of }
import ./screens { Screen, Screens, px, vh }
import ./stacking { Edge }
import ./story { Block, Pin, Story }

// The pin runs from 912 to 1212 of 2124 on the phone, and from 824 to 1324 of 2148 on the desktop.
fn pinned_page() -> List<Preview> {
  previews_of(Story {
    blocks: [space(1, 1000), pinned(space(2, 200), :middle), space(3, 1000)],
    screens: Screens { phone: small, desktop: large },
  })
}

test "the previews go through a pin together, and reach the bottom together" {
  on_desktop = [0, 912, 1062, 1212, 2124].map(
    scroll => Playhead { device: :phone, scroll }.scroll_on(pinned_page(), :desktop)
  )
  expect on_desktop == [0, 824, 1074, 1324, 2148]
}

test "another preview takes over from where it's showing" {
  moved = Playhead { device: :phone, scroll: 912 }.moved(pinned_page(), :desktop, 10)
  expect moved == Playhead { device: :desktop, scroll: 834 }
}

test "scrolling past an end isn't remembered" {
  page = pinned_page()
  expect Playhead {}.moved(page, :phone, 9000).moved(page, :phone, -4).scroll == 2120
  expect Playhead {}.moved(page, :phone, -9000).moved(page, :phone, 4).scroll == 4
}

test "a preview never goes up while another goes down" (
  parts: List<(u8, u8, Edge)>,
  one: Screen,
  other: Screen,
  at: u16,
) {
  blocks = parts.map(((height, held, edge)) => Block {
    ..space(1, Int(height) * 5),
    pin: Pin { edge, distance: vh(held) },
  })

  previews = previews_of(Story { blocks, screens: Screens { phone: one, tablet: other } })
  way = route_through(previews)
  for scroll in way.stops.map(stop => stop.phone) + [Int(at) % (way.bottom().phone + 1)] {
    expect way.at(:phone, scroll).is_up_to(way.at(:phone, scroll + 1))
  }
}

fn scrolls(playhead: Playhead, previews: [Preview]) -> List<Int> {
  Device.all.map(device => playhead.scroll_on(previews, device))
}

fn pinned(block: Block, edge: Edge) -> Block {
  Block { ..block, pin: Pin { edge, distance: vh(50) } }
}

// Whichever preview is scrolled through this block's pin, the others show it pinned too.
fn expect_pinned_together(blocks: List<Block>, index: Size) {
  previews = previews_of(Story { blocks })
  slots = previews.map(preview => preview.layout.blocks[index].slot)
  for device in Device.all {
    for scroll in slots[Int(device)].pin_start + 1..slots[Int(device)].pin_end() {
      for i, shown in scrolls(Playhead { device, scroll }, previews) {
        expect slots[i].pin_start <= shown <= slots[i].pin_end()
      }
    }
  }
}

test "a pin is shared though it starts before the block above is centered" {
  expect_pinned_together(
    [space(1, 1500), space(2, 50), pinned(space(3, 50), :bottom), space(4, 1500)],
    2,
  )
}

// The pin starts at 78 on the phone, at 0 on the tablet and at 74 on the desktop.
const opens_pinned: List<Block> = [space(1, 200), pinned(space(2, 200), :middle), space(3, 1500)]

test "a pin is shared though one screen opens with it already held" {
  expect_pinned_together(opens_pinned, 1)
}

type Parts = List<(u8, (Edge, u8)?)> where it.size <= 8

fn previews_for(parts: Parts, screens: Screens) -> List<Preview> {
  blocks = parts.map(((height, held)) => Block {
    ..space(1, Int(height) * 5),
    pin: held.map(((edge, distance)) => Pin { edge, distance: vh(distance) }),
  })

  previews_of(Story { blocks, screens })
}

test "no preview goes back as another takes over" (
  parts: Parts,
  screens: Screens,
  device: Device,
  other: Device,
) {
  previews = previews_for(parts, screens)
  for scroll in 0..previews[Int(device)].layout.max_scroll by 37 {
    before = Playhead { device, scroll }
    (was, now) = (scrolls(before, previews), scrolls(before.moved(previews, other, 1), previews))
    if now[Int(other)] > was[Int(other)] {
      for i in 0..3 { expect was[i] <= now[i] }
    }
  }
}

test "the tablet doesn't go up when the desktop takes over and goes down" {
  previews = previews_of(Story { blocks: opens_pinned })
  before = Playhead { device: :phone, scroll: 78 }
  expect scrolls(before, previews) == [78, 0, 74]
  expect scrolls(before.moved(previews, :desktop, 1), previews) == [78, 1, 75]
}

test "a block with no pin is centered on every screen at once" {
  previews = previews_of(Story {
    blocks: [space(1, 1000), space(2, 200), space(3, 3000)],
    screens: Screens { phone: small, tablet: small, desktop: large },
  })

  expect scrolls(Playhead { device: :desktop, scroll: 824 }, previews) == [912, 912, 824]
}

test "if two pins come in different orders on two screens, the upper one is shared" {
  // The lower pin starts after the upper one on the phone, and before it on the tablet.
  blocks = [
    space(1, 1500), pinned(space(2, 175), :top), pinned(space(3, 175), :bottom), space(4, 1500),
  ]
  starts =
    previews_of(Story { blocks }).map(it => it.layout.blocks.map(placed => placed.slot.pin_start))
  expect starts[0][1] < starts[0][2] and starts[1][1] > starts[1][2]
  expect_pinned_together(blocks, 1)
}

test "scrolling down on a page that's too short to scroll leaves the others where they are" {
  previews = previews_of(Story { blocks: [space(1, 750)] })
  before = Playhead { device: :phone, scroll: 100 }
  expect scrolls(before.moved(previews, :tablet, 40), previews) == [100, 0, 37]
}

test "a sideways swipe on a preview that's waiting moves nothing" {
  previews = previews_of(Story { blocks: opens_pinned })
  before = Playhead { device: :phone, scroll: 78 }
  expect scrolls(before.moved(previews, :tablet, 0), previews) == [78, 0, 74]
}
