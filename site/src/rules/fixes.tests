import ./fixtures { fade, long_read, paragraph, picture, small, space }
import ./presets { Preset }
import ./previews { previews_of }
import ./reader { lines_read }
import ./sample
import ./screens { Screens, px, vh }
import ./sizes { Sizes }
import ./sketches { Sketch, story_of, with_marks }
import ./story { Anchor, Block, Effect, Pin }

test "an effect that runs out of page gets room for its worst screen" {
  // The tablet is 47 pixels short, which is 4.6% of its height.
  previews_only = Story { ..sample.lighthouse(), sizes: [] }
  expect find_fix(previews_only, :effect(18))?.change == Change.add_block(:space(vh(5)), none)

  // At 430 × 932 it's 54 pixels short, which is 5.8%.
  expect find_fix(sample.lighthouse(), :effect(18))?.change == Change.add_block(:space(vh(6)), none)
}

test "a page that's shorter than the screen gets enough room too" {
  reveal_text = fade(9, Anchor { event: :page_top }, :after(px(20)))
  short = Story { blocks: [Block { ..paragraph(1, 1), effects: [reveal_text] }] }
  fix = find_fix(short, :effect(9)) else panic("there's a fix")
  expect previews_of(fix.change.applied_to(short)).all(preview => preview.check.to_mend.is_empty())
}

test "nothing is offered that doesn't work" {
  late = fade(9, Anchor { event: :page_bottom }, :after(px(20)))
  tall = Story { blocks: [Block { ..paragraph(1, 40), effects: [late] }] }
  expect find_fix(tall, :block(1)) is none
}

test "a fix doesn't hide text just because its pin had a problem" {
  // The text's pin outlasts the page, so it's still there when its fade ends at the bottom. With
  // room for the long effect, it would be gone by then.
  late = fade(8, Anchor { event: :page_top }, :at(Anchor { event: :page_bottom }))
  long = fade(9, Anchor { event: :page_top }, :after(px(4000)))
  page = Story {
    blocks: [
      Block { ..space(1, 2000), effects: [long] },
      Block { ..paragraph(2, 1), pin: Pin { distance: px(100) }, effects: [late] },
    ],
  }

  fix = find_fix(page, :effect(9)) else panic("there's a fix")
  for preview in previews_of(fix.change.applied_to(page)) {
    expect preview.check.to_mend.map(finding => finding.problem) is [:stuck(_)]
  }
}

test "a fix keeps every block, pin and keyframe" (sketch: Sketch) {
  before = story_of(sketch)
  for finding in previews_of(before)[0].check.to_mend {
    fix = find_fix(before, finding.subject) else continue
    after = fix.change.applied_to(before)
    for i, block in before.blocks {
      expect Block { ..after.blocks[i], effects: block.effects } == block
      expect after.blocks[i].effects.map(it => it.track) == block.effects.map(it => it.track)
    }
  }
}

test "a fix doesn't fade a picture away before anyone has scrolled to it" {
  late = Effect { ..Preset.fade_away.effect(9), start: Anchor { event: :page_bottom } }
  page = Story { blocks: [space(1, 3000), Block { ..picture(2), effects: [late] }] }
  expect find_fix(page, :effect(9))?.summary == none
}

const only_small = Screens { phone: small, tablet: small, desktop: small }

// The text fades in until the page's bottom, so it can only be read if it's still on screen there.
// The pin is above it, and has no effect to retime, so only space can end it.
fn pin_and_late_text(sizes: Sizes) -> Story {
  late = fade(8, Anchor { event: :page_top }, :at(Anchor { event: :page_bottom }))
  pinned = Block { ..space(2, 0), pin: Pin { distance: px(1) } }
  blocks: List<Block> = [space(1, 3000), pinned, Block { ..paragraph(3, 1), effects: [late] }]
  Story { blocks, screens: only_small, sizes }
}

test "a change that troubles only another size is passed over" {
  // The pin is 158 pixels short on the small screen. On one that's 240 tall, 27 vh of space and a
  // gap would take the top of the text off the screen.
  expect find_fix(pin_and_late_text([]), :block(2))?.summary == "Added 27 vh of space at the end."
  low = Screen { width: 1440, height: 240 }
  expect find_fix(pin_and_late_text([low]), :block(2)) is none
}

test "a change that troubles only a marked block is passed over" {
  low = Screen { width: 1440, height: 240 }
  marked = Change.set_intended(3, true).applied_to(pin_and_late_text([low]))
  expect find_fix(marked, :block(2)) is none
}

test "Fix does the same whichever other blocks are marked" (sketch: Sketch, marks: u8) {
  plain = story_of(sketch)
  marked = with_marks(plain, marks)
  for finding in previews_of(marked)[0].check.to_mend {
    expect find_fix(marked, finding.subject) == find_fix(plain, finding.subject)
  }
}

test "if room for every size would hide text, the previews get theirs" {
  // The pin needs 45 vh on the tall screen. The text can stand 32 on the short one.
  (short, tall) = (Screen { width: 1440, height: 400 }, Screen { width: 375, height: 2600 })
  expect find_fix(pin_and_late_text([tall]), :block(2))?.summary
    == "Added 45 vh of space at the end."
  fix = find_fix(pin_and_late_text([short, tall]), :block(2)) else panic("there's a fix")
  expect fix.summary == "Added 27 vh of space at the end." and fix.remaining == [tall]
}

fn troubled_parts(story: Story, size: Screen) -> List<(Subject, Bool)> {
  seen_there = Story { ..story, screens: Screens { phone: size, tablet: size, desktop: size } }
  previews_of(seen_there)[0].check.to_mend.map(it => (it.subject, it.problem is :stuck(_)))
}

test "a fix troubles nothing on a listed size, and says if the problem remains there" (
  sketch: Sketch,
  size: Screen,
) {
  before = Story { ..story_of(sketch), sizes: [size] }
  known = troubled_parts(before, size)
  for (subject, _) in known {
    fix = find_fix(before, subject) else continue
    left = troubled_parts(fix.change.applied_to(before), size)
    expect left.all(part => known.has(part))
    expect fix.remaining.size == if left.any(part => part.0 == subject) { 1 } else { 0 }
  }
}

test "a fix leaves every line of a paragraph that's too tall to be read, marked or not" {
  before = with_marks(long_read(true), each(u8(0), u8(1)))
  after = find_fix(before, :effect(8)).map(fix => fix.change.applied_to(before)) else before
  for size in before.sizes {
    expect lines_read(before, size).count(line => line.0 == 1) == 60
    expect lines_read(after, size).count(line => line.0 == 1) == 60
  }
}

// Most of a sketch's paragraphs are taller than this.
const low_phone = Screen { width: 375, height: 240 }

test "no fix takes away a line that could be read" (sketch: Sketch, marks: u8) {
  set_time_limit(120s)
  screens = Screens { phone: small, tablet: small, desktop: small }
  before = with_marks(Story { ..story_of(sketch), screens, sizes: [low_phone] }, marks)
  for size in [small, low_phone] {
    readable = lines_read(before, size)
    for id in before.ids() {
      subject = if before.block(id) is none { Subject.effect(id) } else { Subject.block(id) }
      fix = find_fix(before, subject) else continue
      still_readable = lines_read(fix.change.applied_to(before), size)
      expect readable.filter(line => not still_readable.has(line)) == []
    }
  }
}

test "Fix does the same whether or not a word is cut" (sketch: Sketch) {
  set_time_limit(120s)

  // These two words are cut in the same places, and only the first is reported.
  fixes = ["→", "灯"].map(letter => {
    var story = Story { ..story_of(sketch), sizes: [small] }
    for edit block in story.blocks {
      if edit block.content is :words(words) { words.text.add(letter.repeat(20)) }
    }

    story.blocks.map(block => find_fix(story, :block(block.id)))
  })

  expect fixes[0] == fixes[1]
}
