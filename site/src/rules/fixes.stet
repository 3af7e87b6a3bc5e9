// Looks for one small change that solves a problem. The guesses needn't be good, since each is
// tried on all three screens before it's offered.
import ./changes { Change }
import ./findings { Finding, Outcome, Problem, Subject, try_everywhere }
import ./presets { reaching }
import ./screens { Device, max_amount, vh }
import ./story { Anchor, Effect, Story }
import ./visibility { sights }

pub data Fix { summary: Text, change: Change }

pub fn find_fix(story: Story, subject: Subject) -> Fix? {
  claim if result is some(fix) {
    is_cure(subject, try_everywhere(story), try_everywhere(fix.change.applied_to(story)))
  }

  // No problem is solved by deleting what had it, or by putting anything out of sight.
  claim if result is some(fix) { is_small(fix.change, story) }
  claim if result is some(fix) {
    hides_nothing(fix.change, try_everywhere(story), try_everywhere(fix.change.applied_to(story)))
  }

  // It only gives up once every guess has failed.
  claim if result is none {
    every guess in guesses(story, subject, try_everywhere(story)) {
      after = try_everywhere(guess.change.applied_to(story))
      not is_cure(subject, try_everywhere(story), after)
        or not hides_nothing(guess.change, try_everywhere(story), after)
    }
  }

  before = try_everywhere(story)
  guesses(story, subject, before).first_where(guess => {
    after = try_everywhere(guess.change.applied_to(copy story))
    solves(subject, before, after) and after.all(it => keeps_sights(guess.change, before, it))
  })
}

// The subject has no problem left on any screen. On each, a pin that ended still ends, text that
// could be read still can, a picture that was seen still is, and an effect that worked still does.
spec fn is_cure(subject: Subject, before: [Outcome], after: [Outcome]) -> Bool {
  every outcome in after {
    every finding in outcome.findings {
      finding.subject != subject and any earlier in before {
        earlier.device == outcome.device and any known in earlier.findings {
          known.subject == finding.subject
            and (known.problem is :stuck(_)) == (finding.problem is :stuck(_))
            and (known.problem is :unreadable(_)) == (finding.problem is :unreadable(_))
            and (known.problem is :never_seen) == (finding.problem is :never_seen)
        }
      }
    }
  }
}

// On each screen, a reader sees all that they saw before, and the effect that was moved.
spec fn hides_nothing(change: Change, before: [Outcome], after: [Outcome]) -> Bool {
  every outcome in after {
    (if change is :set_effect(moved) { sights(outcome.layout).has(moved.id) })
      and every earlier in before {
        if earlier.device == outcome.device {
          every id in sights(earlier.layout) { sights(outcome.layout).has(id) }
        }
      }
  }
}

// The change adds space at the end, or moves one effect's start and end.
spec fn is_small(change: Change, story: Story) -> Bool {
  change is :add_block(:space(_), none) or any block in story.blocks {
    any effect in block.effects { retimes(change, effect) }
  }
}

spec fn retimes(change: Change, effect: Effect) -> Bool {
  change is :set_effect(changed)
    and Effect { ..changed, start: effect.start, end: effect.end } == effect
}

fn solves(subject: Subject, before: [Outcome], after: [Outcome]) -> Bool {
  claim result == is_cure(subject, before, after)

  after.all(
    outcome => outcome.findings.all(
      finding => finding.subject != subject and was_troubled(before, outcome.device, finding)
    )
  )
}

fn keeps_sights(change: Change, before: [Outcome], after: Outcome) -> Bool {
  seen = sights(after.layout)
  if change is :set_effect(moved) and not seen.has(moved.id) { return false }

  before.all(it => it.device != after.device or sights(it.layout).all(id => seen.has(id)))
}

fn was_troubled(before: [Outcome], device: Device, finding: Finding) -> Bool {
  before.any(
    outcome => outcome.device == device
      and outcome.findings.any(
        known => known.subject == finding.subject
          and part_with(known.problem) == part_with(finding.problem)
      )
  )
}

// A block's pin may fail while its text or picture works, or the other way round.
type Part = pin | text | picture | effect

fn part_with(problem: Problem) -> Part {
  match problem {
    :stuck(_) => :pin
    :unreadable(_) => :text
    :never_seen => :picture
    :unfinished(_) | :already_over | :instant | :plays_unseen => :effect
  }
}

fn guesses(story: Story, subject: Subject, outcomes: [Outcome]) -> List<Fix> {
  claim every guess in result { is_small(guess.change, story) }

  suspects = story.blocks.flat_map(
    block => block.effects.filter(
      effect => subject == :block(block.id) or subject == :effect(effect.id)
    )
  )

  var found = List<Fix>()
  room = room_needed([subject] + suspects.map(effect => Subject.effect(effect.id)), outcomes)
  if 0 < room <= max_amount {
    found.push(Fix {
      summary: "Added {room} vh of space at the end.",
      change: :add_block(:space(vh(room)), none),
    })
  }

  found + suspects.flat_map(retimings)
}

// How many vh longer the page has to be, for these to end within it on every screen.
fn room_needed(subjects: [Subject], outcomes: [Outcome]) -> Int {
  var most = 0
  for outcome in outcomes {
    page = outcome.layout
    unfilled = max(page.screen.height - page.height, 0)
    for finding in outcome.findings {
      if subjects.has(finding.subject) and finding.problem is :unfinished(excess) | :stuck(excess) {
        most = max(most, (100 * (excess + unfilled)).ceil_div(page.screen.height))
      }
    }
  }

  most
}

fn retimings(effect: Effect) -> List<Fix> {
  claim every guess in result { retimes(guess.change, effect) }

  name = "“{effect.title()}”"
  [
    Fix {
      summary: "{name} now ends when its block is in the middle of the screen.",
      change: :set_effect(Effect { ..effect, end: :at(reaching(:middle_reaches, 50)) }),
    },
    Fix {
      summary: "{name} now lasts for a quarter of a screen.",
      change: :set_effect(Effect { ..effect, end: :after(vh(25)) }),
    },
    Fix {
      summary: "{name} now plays in the page's first quarter of a screen.",
      change: :set_effect(Effect {
        ..effect,
        start: Anchor { event: :page_top },
        end: :after(vh(25)),
      }),
    },
  ]
}
