import ./changes { Change }
import ./checks { check_other_sizes }
import ./fixtures { large, pinned_story, small }
import ./previews { previews_of }
import ./screens { Screens }
import ./sizes { Sizes }

fn verdict_on(story: Story) -> Verdict {
  Verdict {
    on_previews: previews_of(story).map(preview => preview.check),
    on_others: check_other_sizes(story),
  }
}

// Its fade can't finish on the small screen, and that's its only problem.
fn story_on(phone: Screen, sizes: Sizes) -> Story {
  Story { ..pinned_story(), screens: Screens { phone, tablet: large, desktop: large }, sizes }
}

const narrower = Screen { ..small, width: 360 }

test "a story works only if its previews and its other sizes both do" {
  expect verdict_on(story_on(large, [])).standing() == :works
  expect verdict_on(story_on(large, [small])).standing() == :fails_elsewhere
  expect verdict_on(story_on(small, [large])).standing() == :fails_on_previews
  expect verdict_on(story_on(small, [narrower])).total_count() == 2
}

test "until the other sizes are checked, there's no total and no story works" {
  for (phone, standing) in [(large, Standing.checking), (small, Standing.fails_on_previews)] {
    waiting = Verdict { ..verdict_on(story_on(phone, [])), on_others: none }
    expect waiting.standing() == standing and waiting.total_count() is none
  }
}

test "a note on any size keeps every effect from being said to finish" {
  cases: List<(Story, List<Text>)> = [
    (story_on(small, []), ["Phone by 88 px"]),
    (story_on(large, [small]), ["375 × 600 by 88 px"]),
    (story_on(small, [narrower]), ["Phone by 88 px", "360 × 600 by 88 px"]),
  ]
  for (plain, places) in cases {
    marked = Change.set_intended(2, true).applied_to(plain)
    verdict = verdict_on(marked)
    expect verdict.standing() == :works and verdict.overruns(9) == places
    expect verdict.assurance(marked) == "1 block is marked as intended."
  }
}
