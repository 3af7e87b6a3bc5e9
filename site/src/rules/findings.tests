import ./fixtures { fade, heading, holding, large, paragraph, picture, small, space, text_block }
import ./layout { lay_out }
import ./look { Pose }
import ./previews { previews_of }
import ./screens { Amount, Screen, Screens, px }
import ./story { Anchor, Block, Effect, Pin }
import ./track { Track }
import ./typeset { Style }

const sizes = Screens { phone: small, tablet: Screen { ..small, height: 800 }, desktop: large }

fn problems(blocks: List<Block>) -> List<List<Problem>> {
  previews_of(Story { blocks, screens: sizes })
    .map(preview => preview.check.to_mend.map(it => it.problem))
}

fn playing(start: Amount, length: Amount) -> Effect {
  fade(9, Anchor { event: :page_top, offset: px(start) }, :after(px(length)))
}

// This page scrolls by 1512, 1312 and 1224 pixels on the three screens.
fn long_page(effect: Effect) -> List<Block> { [Block { ..space(1, 2000), effects: [effect] }] }

test "an effect is reported on just the screens where it ends beyond the bottom" {
  expect problems(long_page(playing(0, 1224))) == [[], [], []]
  expect problems(long_page(playing(0, 1225))) == [[], [], [:unfinished(1)]]
  expect problems(long_page(playing(0, 1512))) == [[], [:unfinished(200)], [:unfinished(288)]]
  expect problems(long_page(playing(1600, 0)))
    == [[:unfinished(88)], [:unfinished(288)], [:unfinished(376)]]
}

test "an effect that's over at once is reported" {
  expect problems(long_page(playing(-50, 50)))[0] == [:already_over]
  expect problems(long_page(playing(-50, 51)))[0] == []
  expect problems(long_page(playing(70, 0)))[0] == [:instant]
}

test "a pin that outlasts the page is reported" {
  last = Block { ..space(2, 100), pin: Pin { distance: px(400) } }
  expect problems([space(1, 2000), last]) == [[:stuck(194)], [:stuck(294)], [:stuck(338)]]
}

test "text that's taller than a screen is reported there" {
  expect problems([paragraph(1, 20)]) == [[], [], []]
  expect problems([paragraph(1, 21)]) == [[:unreadable(:too_tall(30))], [], []]
}

test "a report says what hides the text" {
  late = playing(0, 100)
  aside = Effect { ..late, track: Track(Pose { x: -50 }, Pose {}) }
  expect problems([Block { ..paragraph(1, 1), effects: [late] }, space(2, 2000)])
    == [[:unreadable(:faded)], [:unreadable(:faded)], []]
  expect problems([Block { ..paragraph(1, 1), effects: [aside] }, space(2, 2000)])[0]
    == [:unreadable(:cut_off)]
}

expect problems([]) == [[], [], []]

fn full_picture(id: Int, pose: Pose) -> Block {
  Block { ..picture(id, shape: :full), effects: [holding(9, pose)] }
}

// A line of text, and then a picture that's always in this pose.
fn under_picture(pose: Pose) -> List<Block> {
  [space(1, 1200), paragraph(2, 1), full_picture(3, pose)]
}

test "text that a picture always covers is reported" {
  for found in problems(under_picture(Pose { y: -20 })) { expect found == [:unreadable(:covered)] }
}

// The gap is 56 pixels on the phone, which is 9.3% of its height. The text starts 24 from the left.
test "a picture covers text only where it's drawn" {
  for pose in [Pose { y: -10 }, Pose { scale: 119 }, Pose { y: -20, cover: 93 }] {
    expect problems(under_picture(pose))[0] == [:unreadable(:covered)]
  }

  for pose in [
    Pose { y: -9 },
    Pose { scale: 118 },
    Pose { y: -20, cover: 94 },
    Pose { y: -20, x: 19 },
  ] {
    expect problems(under_picture(pose))[0] == []
  }

  expect problems(under_picture(Pose { y: -20, opacity: 0 }))[0] == [:never_seen, :plays_unseen]
}

// The phone's problems with two lines of text, when the lower is always in this pose. They're 45
// pixels wide and 56 apart, and a percent of this phone is 3 pixels across and 7 down.
fn two_lines(pose: Pose) -> List<(Int, Problem)> {
  lower = Block { ..paragraph(3, 1), effects: [holding(9, pose)] }
  page = lay_out([space(1, 1200), paragraph(2, 1), lower, space(4, 1200)], Screen {
    width: 300,
    height: 700,
  })

  inspect(page)
    .filter(finding => finding.problem is :unreadable(_))
    .map(finding => (finding.subject.id(), finding.problem))
}

const overlapped = Problem.unreadable(:overlapped)

test "text overlaps whichever is on top, but not if it only touches" {
  for pose in [Pose { y: -9 }, Pose { y: -9, x: 14 }, Pose { y: -8, scale: 101 }] {
    expect two_lines(pose) == [(2, overlapped), (3, overlapped)]
  }

  for pose in [Pose { y: -8 }, Pose { y: -9, x: 15 }, Pose { y: -17 }] {
    expect two_lines(pose) == []
  }
}

test "faint text overlaps and keeps its own reason, and text that isn't drawn overlaps nothing" {
  faded = (3, Problem.unreadable(:faded))
  for pose in [Pose { y: -9, opacity: 1 }, Pose { y: -9, cover: 99 }] {
    expect two_lines(pose) == [(2, overlapped), faded]
  }

  for pose in [
    Pose { y: -9, opacity: 0 },
    Pose { y: -9, cover: 100 },
    Pose { y: -9, x: -8, cover: 50 },
  ] {
    expect two_lines(pose) == [faded]
  }
}

test "tall text that's shrunk to fit, and then overlaps, is reported for the overlap" {
  tall = Block { ..paragraph(2, 22), effects: [holding(9, Pose { scale: 90 })] }
  line = Block { ..paragraph(3, 1), effects: [holding(9, Pose { y: -20 })] }
  expect problems([space(1, 1200), tall, space(4, 1200)])[0] == []
  expect problems([space(1, 1200), tall, line, space(4, 1200)])[0] == [overlapped, overlapped]
}

// On the phone, some of this line is on screen from 713 to 1341, and the bottom is at 2054.
fn line_with(effect: Effect) -> List<Problem> {
  still = Effect { ..effect, track: Track(Pose {}, Pose {}) }
  problems([space(1, 1200), Block { ..paragraph(2, 1), effects: [still] }, space(3, 1200)])[0]
}

test "an effect is seen if its block is in sight at just its start or just its end" {
  expect line_with(playing(0, 712)) == [:plays_unseen]
  expect line_with(playing(0, 713)) == []
  expect line_with(playing(1341, 50)) == []
  expect line_with(playing(1342, 50)) == [:plays_unseen]
}

test "an unseen effect that has another problem is only reported for that" {
  expect line_with(playing(-50, 50)) == [:already_over]
  expect line_with(playing(70, 0)) == [:instant]
  expect line_with(playing(2054, 1)) == [:unfinished(1)]
}

test "a picture is seen if any of it is drawn on the screen" {
  for pose in [
    Pose { opacity: 1 },
    Pose { cover: 99 },
    Pose { x: 99 },
    Pose { x: 100, scale: 101 },
  ] {
    expect problems([full_picture(1, pose)]) == [[], [], []]
  }

  for pose in [
    Pose { opacity: 0 },
    Pose { cover: 100 },
    Pose { x: -100 },
    Pose { x: -50, cover: 50 },
  ] {
    expect problems([full_picture(1, pose)])[2] == [:never_seen, :plays_unseen]
  }
}

test "a picture that's always under another is still seen" {
  small_one = full_picture(1, Pose { scale: 10 })
  large_one = full_picture(2, Pose { scale: 300, y: -100 })
  expect problems([small_one, large_one]) == [[], [], []]
}

test "empty space and its effects are never called unseen, but the effects of empty text are" {
  expect problems([Block { ..space(1, 2000), effects: [holding(9, Pose { opacity: 0 })] }])
    == [[], [], []]
  expect problems([space(1, 2000), Block { ..space(2, 0), effects: [playing(0, 10)] }])
    == [[], [], []]
  expect problems([Block { ..heading(1, ""), effects: [holding(9, Pose {})] }, space(2, 2000)])[0]
    == [:plays_unseen]
}

// What words are made of, and whether a word that holds it is still reported.
const syllables: List<(Text, Bool)> = [
  ("Wa", true), ("il", true), ("€0", true), ("ще", true), ("φά", true), ("ș", true), ("ґ", true),
  ("e\u{301}", true), ("m\u{ad}", true), ("\u{202f}!", true), ("©™", true), ("🇮🇹", false),
  ("1\u{fe0f}\u{20e3}", false), ("❤", false), ("灯", false), ("של", false),
]

type Spelling { syllable: u8, count: u8, last: u8 }

test "the one word that's reported is the first that no line has whole" (
  spellings: List<Spelling>,
  style: Style,
  screen: Screen,
) {
  var all = List<Text>(), measured = List<Text>()
  for i, spelling in spellings {
    (body, last) = (syllables[spelling.syllable % 16], syllables[spelling.last % 16])

    // The brackets keep a part of one word from passing for another word.
    word = "[{body.0.repeat(spelling.count % 32)}{last.0}{i}]"
    if last.1 and (body.1 or spelling.count % 32 == 0) { measured.push(copy word) }
    all.push(word)
  }

  text = all.chunks(3).map(passage => passage.join(" ")).join("\n")
  page = lay_out([text_block(1, style, text)], screen)
  lines = page.blocks[0].extent.setting?.lines else panic("words have a setting")
  cut = measured.filter(word => not lines.any(line => line.text.contains(word)))
  expect inspect(page).map(finding => finding.problem).filter(problem => problem is :word_cut(_))
    == cut[..min(cut.size, 1)].map(word => Problem.word_cut(word))
}
