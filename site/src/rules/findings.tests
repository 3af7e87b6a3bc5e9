import ./fixtures { fade, large, paragraph, small, space }
import ./look { Pose }
import ./screens { Amount, Screen, Screens, px }
import ./story { Anchor, Block, Effect, Picture, Pin }
import ./track { Track }

const sizes = Screens { phone: small, tablet: Screen { ..small, height: 800 }, desktop: large }

fn problems(blocks: List<Block>) -> List<List<Problem>> {
  try_everywhere(Story { blocks, screens: sizes })
    .map(outcome => outcome.findings.map(it => it.problem))
}

fn playing(start: Amount, length: Amount) -> Effect {
  fade(9, Anchor { event: :page_top, offset: px(start) }, :after(px(length)))
}

// This page scrolls by 1512, 1312 and 1224 pixels on the three screens.
fn long_page(effect: Effect) -> List<Block> { [Block { ..space(1, 2000), effects: [effect] }] }

test "an effect is reported on just the screens where it ends beyond the bottom" {
  expect problems(long_page(playing(0, 1224))) == [[], [], []]
  expect problems(long_page(playing(0, 1225))) == [[], [], [:unfinished(1)]]
  expect problems(long_page(playing(0, 1512))) == [[], [:unfinished(200)], [:unfinished(288)]]
  expect problems(long_page(playing(1600, 0)))
    == [[:unfinished(88)], [:unfinished(288)], [:unfinished(376)]]
}

test "an effect that nobody sees playing is reported" {
  expect problems(long_page(playing(-50, 50)))[0] == [:already_over]
  expect problems(long_page(playing(-50, 51)))[0] == []
  expect problems(long_page(playing(70, 0)))[0] == [:instant]
}

test "a pin that outlasts the page is reported" {
  last = Block { ..space(2, 100), pin: Pin { distance: px(400) } }
  expect problems([space(1, 2000), last]) == [[:stuck(194)], [:stuck(294)], [:stuck(338)]]
}

test "text that's taller than a screen is reported there" {
  expect problems([paragraph(1, 20)]) == [[], [], []]
  expect problems([paragraph(1, 21)]) == [[:unreadable(:too_tall(30))], [], []]
}

test "a report says what hides the text" {
  late = playing(0, 100)
  aside = Effect { ..late, track: Track(Pose { x: -50 }, Pose {}) }
  expect problems([Block { ..paragraph(1, 1), effects: [late] }, space(2, 2000)])
    == [[:unreadable(:faded)], [:unreadable(:faded)], []]
  expect problems([Block { ..paragraph(1, 1), effects: [aside] }, space(2, 2000)])[0]
    == [:unreadable(:cut_off)]
}

expect problems([]) == [[], [], []]

// A line of text, and then a picture that's always in this pose.
fn under_picture(pose: Pose) -> List<Block> {
  effects: List<Effect> = [Effect { ..playing(0, 100), track: Track(pose, pose) }]
  picture = Picture { name: "", source: :scene(:dawn), shape: :full }
  [space(1, 1200), paragraph(2, 1), Block { id: 3, content: :picture(picture), effects }]
}

test "text that a picture always covers is reported" {
  for found in problems(under_picture(Pose { y: -20 })) { expect found == [:unreadable(:covered)] }
}

// The gap is 56 pixels on the phone, which is 9.3% of its height. The text starts 24 from the left.
test "a picture covers text only where it's drawn" {
  for pose in [Pose { y: -10 }, Pose { scale: 119 }, Pose { y: -20, cover: 93 }] {
    expect problems(under_picture(pose))[0] == [:unreadable(:covered)]
  }

  for pose in [
    Pose { y: -9 },
    Pose { scale: 118 },
    Pose { y: -20, cover: 94 },
    Pose { y: -20, opacity: 0 },
    Pose { y: -20, x: 19 },
  ] {
    expect problems(under_picture(pose))[0] == []
  }
}

fn holding(pose: Pose) -> List<Effect> { [Effect { ..playing(0, 1500), track: Track(pose, pose) }] }

// The phone's problems with two lines of text, when the lower is always in this pose. They're 45
// pixels wide and 56 apart, and a percent of this phone is 3 pixels across and 7 down.
fn two_lines(pose: Pose) -> List<(Int, Problem)> {
  lower = Block { ..paragraph(3, 1), effects: holding(pose) }
  page = lay_out([space(1, 1200), paragraph(2, 1), lower, space(4, 1200)], Screen {
    width: 300,
    height: 700,
  })

  inspect(page)
    .filter(finding => finding.problem is :unreadable(_))
    .map(finding => (finding.subject.id(), finding.problem))
}

const overlapped = Problem.unreadable(:overlapped)

test "text overlaps whichever is on top, but not if it only touches" {
  for pose in [Pose { y: -9 }, Pose { y: -9, x: 14 }, Pose { y: -8, scale: 101 }] {
    expect two_lines(pose) == [(2, overlapped), (3, overlapped)]
  }

  for pose in [Pose { y: -8 }, Pose { y: -9, x: 15 }, Pose { y: -17 }] {
    expect two_lines(pose) == []
  }
}

test "faint text overlaps and keeps its own reason, and text that isn't drawn overlaps nothing" {
  faded = (3, Problem.unreadable(:faded))
  for pose in [Pose { y: -9, opacity: 1 }, Pose { y: -9, cover: 99 }] {
    expect two_lines(pose) == [(2, overlapped), faded]
  }

  for pose in [
    Pose { y: -9, opacity: 0 },
    Pose { y: -9, cover: 100 },
    Pose { y: -9, x: -8, cover: 50 },
  ] {
    expect two_lines(pose) == [faded]
  }
}

test "tall text that's shrunk to fit, and then overlaps, is reported for the overlap" {
  tall = Block { ..paragraph(2, 22), effects: holding(Pose { scale: 90 }) }
  line = Block { ..paragraph(3, 1), effects: holding(Pose { y: -20 }) }
  expect problems([space(1, 1200), tall, space(4, 1200)])[0] == []
  expect problems([space(1, 1200), tall, line, space(4, 1200)])[0] == [overlapped, overlapped]
}
