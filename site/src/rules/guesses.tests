import ./fixtures { fade }
import ./screens { px }

test "each retiming says what it does" {
  start = Anchor { event: :pin_ends }
  offered = retimings(fade(9, start, :after(px(1))))
  expect offered.map(guess => guess.summary) == [
    "“Fade” now ends when its block is in the middle of the screen.",
    "“Fade” now lasts for a quarter of a screen.",
    "“Fade” now plays in the page's first quarter of a screen.",
  ]
  expect offered.map(guess => guess.change) == [
    Change.set_effect(fade(9, start, :at(Anchor { event: :middle_reaches, line: 50 }))),
    :set_effect(fade(9, start, :after(vh(25)))),
    :set_effect(fade(9, Anchor { event: :page_top }, :after(vh(25)))),
  ]
}
