// The changes that Fix tries. They needn't be good, since each is tried on every checked size
// before it's offered.
import ./changes { Change }
import ./findings { Subject }
import ./presets { reaching }
import ./promises { is_small, retimes }
import ./screens { max_amount, vh }
import ./story { Anchor, Effect, Story }
import ./trials { Trial }

pub data Guess { summary: Text, change: Change }

// These are in the order that they're tried.
pub fn guesses_for(story: Story, subject: Subject, trials: [Trial]) -> List<Guess> {
  claim every guess in result { is_small(guess.change, story) }

  suspects = story.blocks.flat_map(
    block => block.effects.filter(
      effect => subject == :block(block.id) or subject == :effect(effect.id)
    )
  )

  // Room for every size may harm something, where room for just the previews doesn't.
  subjects = [subject] + suspects.map(effect => Subject.effect(effect.id))
  for_all = room_needed(subjects, trials)
  for_previews = room_needed(subjects, trials.filter(trial => trial.is_preview))

  var found = List<Guess>()
  if 0 < for_all <= max_amount { found.push(more_room(for_all)) }
  if 0 < for_previews <= max_amount and for_previews < for_all {
    found.push(more_room(for_previews))
  }

  found + suspects.flat_map(retimings)
}

fn more_room(room: Int) -> Guess {
  Guess {
    summary: "Added {room} vh of space at the end.",
    change: :add_block(:space(vh(room)), none),
  }
}

// How many vh longer the page has to be, for these to end within it at each of these sizes.
fn room_needed(subjects: [Subject], trials: [Trial]) -> Int {
  var most = 0
  for trial in trials {
    unfilled = max(trial.screen().height - trial.layout.height, 0)
    for finding in trial.check.faults {
      if subjects.has(finding.subject) and finding.problem is :unfinished(excess) | :stuck(excess) {
        most = max(most, (100 * (excess + unfilled)).ceil_div(trial.screen().height))
      }
    }
  }

  most
}

fn retimings(effect: Effect) -> List<Guess> {
  claim every guess in result { retimes(guess.change, effect) }

  name = "“{effect.title()}”"
  [
    Guess {
      summary: "{name} now ends when its block is in the middle of the screen.",
      change: :set_effect(Effect { ..effect, end: :at(reaching(:middle_reaches, 50)) }),
    },
    Guess {
      summary: "{name} now lasts for a quarter of a screen.",
      change: :set_effect(Effect { ..effect, end: :after(vh(25)) }),
    },
    Guess {
      summary: "{name} now plays in the page's first quarter of a screen.",
      change: :set_effect(Effect {
        ..effect,
        start: Anchor { event: :page_top },
        end: :after(vh(25)),
      }),
    },
  ]
}
