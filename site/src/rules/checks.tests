import ./changes { Change }
import ./fixtures { large, small }
import ./previews { previews_of }
import ./sample
import ./sketches { Sketch, story_of, with_marks }

test "the sample has 23 problems on its nine other sizes" {
  checks = check_other_sizes(sample.lighthouse())
  expect checks.size == 9 and checks.sum(check => check.to_mend.size) == 23
  expect checks.filter(check => check.to_mend.is_empty()).map(check => check.place)
    == [Screen { width: 1280, height: 720 }]
}

test "a listed size is left to the preview that has it" {
  screens = Screens { tablet: small }
  expect other_sizes(Story { screens, sizes: [large, small, screens.desktop] }) == [large]
}

test "a listed size has just the problems that a preview of that size would" (sketch: Sketch) {
  previewed = story_of(sketch)
  for preview in previews_of(previewed) {
    listed = Story { blocks: previewed.blocks, sizes: [preview.layout.screen] }
    for check in check_other_sizes(listed) { expect check.to_mend == preview.check.to_mend }
  }
}

test "a size goes to the preview that's nearest in width, or the first in a tie" {
  for (width, device) in [(571, Device.phone), (572, :tablet), (1104, :tablet), (1105, :desktop)] {
    expect nearest_preview(Screens {}, Screen { width, height: 240 }) == device
  }

  expect nearest_preview(Screens { phone: large, tablet: small, desktop: small }, small) == :tablet
}

fn everywhere(story: Story) -> List<List<Finding>> {
  previews_of(story).map(it => it.check.to_mend) + check_other_sizes(story).map(it => it.to_mend)
}

test "marking a block takes away its own problems on every size, and no others" (
  sketch: Sketch,
  marks: u8,
  size: Screen,
) {
  before = with_marks(Story { ..story_of(sketch), sizes: [size] }, marks)
  known = everywhere(before)
  for block in before.blocks {
    own = [block.id] + block.effects.map(effect => effect.id)
    expect everywhere(Change.set_intended(block.id, true).applied_to(before))
      == known.map(found => found.filter(finding => not own.has(finding.subject.id())))
  }
}
