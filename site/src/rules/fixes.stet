// Looks for one small change that solves a problem. The guesses needn't be good, since each is
// tried on all three screens before it's offered.
import ./changes { Change }
import ./findings { Outcome, Subject, try_everywhere }
import ./presets { reaching }
import ./screens { max_amount, vh }
import ./story { Anchor, Effect, Story }

pub data Fix { summary: Text, change: Change }

pub fn find_fix(story: Story, subject: Subject) -> Fix? {
  before = try_everywhere(story)
  guesses(story, subject, before).first_where(
    guess => solves(subject, before, try_everywhere(guess.change.applied_to(copy story)))
  )
}

// The subject has no problem left on any screen, and nothing has one where it had none.
fn solves(subject: Subject, before: [Outcome], after: [Outcome]) -> Bool {
  after.all(outcome => {
    troubled = before[Int(outcome.device)].findings.map(finding => finding.subject)
    outcome.findings.all(finding => finding.subject != subject and troubled.has(finding.subject))
  })
}

fn guesses(story: Story, subject: Subject, outcomes: [Outcome]) -> List<Fix> {
  suspects = story.blocks.flat_map(
    block => block.effects.filter(
      effect => subject == :block(block.id) or subject == :effect(effect.id)
    )
  )

  var found = List<Fix>()
  room = room_needed([subject] + suspects.map(effect => Subject.effect(effect.id)), outcomes)
  if 0 < room <= max_amount {
    found.push(Fix {
      summary: "Added {room} vh of space at the end.",
      change: :add_block(:space(vh(room)), none),
    })
  }

  found + suspects.flat_map(retimings)
}

// How many vh longer the page has to be, for these to end within it on every screen.
fn room_needed(subjects: [Subject], outcomes: [Outcome]) -> Int {
  var most = 0
  for outcome in outcomes {
    page = outcome.layout
    unfilled = max(page.screen.height - page.height, 0)
    for finding in outcome.findings {
      if subjects.has(finding.subject) and finding.problem is :unfinished(excess) | :stuck(excess) {
        most = max(most, (100 * (excess + unfilled)).ceil_div(page.screen.height))
      }
    }
  }

  most
}

fn retimings(effect: Effect) -> List<Fix> {
  name = "“{effect.title()}”"
  [
    Fix {
      summary: "{name} now ends when its block is in the middle of the screen.",
      change: :set_effect(Effect { ..effect, end: :at(reaching(:middle_reaches, 50)) }),
    },
    Fix {
      summary: "{name} now lasts for a quarter of a screen.",
      change: :set_effect(Effect { ..effect, end: :after(vh(25)) }),
    },
    Fix {
      summary: "{name} now plays in the page's first quarter of a screen.",
      change: :set_effect(Effect {
        ..effect,
        start: Anchor { event: :page_top },
        end: :after(vh(25)),
      }),
    },
  ]
}
