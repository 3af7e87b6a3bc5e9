import ./fixtures { fade, paragraph }
import ./sample
import ./screens { px }
import ./story { Block }

test "an effect that runs out of page gets room for its worst screen" {
  // The tablet is 47 pixels short, which is 4.6% of its height.
  expect find_fix(sample.lighthouse(), :effect(18))?.change == Change.add_block(:space(vh(5)), none)
}

test "a page that's shorter than the screen gets enough room too" {
  reveal_text = fade(9, Anchor { event: :page_top }, :after(px(20)))
  short = Story { blocks: [Block { ..paragraph(1, 1), effects: [reveal_text] }] }
  fix = find_fix(short, :effect(9)) else panic("there's a fix")
  expect try_everywhere(fix.change.applied_to(short)).all(outcome => outcome.findings.is_empty())
}

test "nothing is offered that doesn't work" {
  late = fade(9, Anchor { event: :page_bottom }, :after(px(20)))
  tall = Story { blocks: [Block { ..paragraph(1, 40), effects: [late] }] }
  expect find_fix(tall, :block(1)) is none
}
