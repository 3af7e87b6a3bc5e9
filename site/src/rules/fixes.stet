// Looks for one small change that solves a problem. guesses.stet has the changes to try,
// trials.stet tries one, and promises.stet says what it has to do.
import ./changes { Change }
import ./checks { is_checked, is_previewed }
import ./findings { Subject, is_troubled }
import ./guesses { Guess, guesses_for }
import ./promises {
  Goal, cures_at, is_harmless_at, is_on_a_preview, is_small, is_troubled_at, meets,
}
import ./screens { Screen }
import ./story { Story }
import ./trials { Trial, are_trials_of, try_change, try_each_size }

// `remaining` has the sizes that will still have the problem.
pub data Fix { summary: Text, change: Change, remaining: List<Screen> }

pub fn find_fix(story: Story, subject: Subject) -> Fix? {
  // No problem is solved by deleting what had it.
  claim if result is some(fix) { is_small(fix.change, story) }

  // On every checked size, it troubles and hides nothing, not even a line. It either solves the
  // problem there or says that it remains, and it never remains on a preview.
  claim if result is some(fix) {
    changed = fix.change.applied_to(story)
    every size: Screen {
      if is_checked(story, size) {
        is_harmless_at(story, changed, size)
          and fix.remaining.has(size) == is_troubled_at(changed, subject, size)
          and if is_previewed(story, size) { cures_at(changed, subject, fix.change, size) }
      } else {
        not fix.remaining.has(size)
      }
    }
  }

  // It takes the first guess that works on every checked size. Failing that, if a preview has the
  // problem, it takes the first that works on the previews.
  spec tried = guesses_for(story, subject, try_each_size(story))
  claim if result is some(fix) {
    is_first_to_work(tried, story, subject, fix.change, :everywhere)
      or (none_works(tried, story, subject, :everywhere)
        and is_on_a_preview(story, subject)
        and is_first_to_work(tried, story, subject, fix.change, :previews))
  }

  // It only gives up once every guess has failed.
  claim if result is none {
    none_works(tried, story, subject, :everywhere)
      and (not is_on_a_preview(story, subject) or none_works(tried, story, subject, :previews))
  }

  before = try_each_size(story)
  all = guesses_for(story, subject, before)
  if first_to_work(all, story, subject, before, :everywhere) is some(fix) { return fix }
  if not troubles_a_preview(story, subject, before) { return none }

  first_to_work(all, story, subject, before, :previews)
}

spec fn is_first_to_work(
  tried: [Guess],
  story: Story,
  subject: Subject,
  change: Change,
  goal: Goal,
) -> Bool {
  any i, guess in tried {
    guess.change == change
      and meets(goal, story, subject, change)
      and every j in 0..i { not meets(goal, story, subject, tried[j].change) }
  }
}

spec fn none_works(tried: [Guess], story: Story, subject: Subject, goal: Goal) -> Bool {
  every guess in tried { not meets(goal, story, subject, guess.change) }
}

fn troubles_a_preview(story: Story, subject: Subject, trials: [Trial]) -> Bool {
  proved require are_trials_of(trials, story)
  claim result == is_on_a_preview(story, subject)

  trials.any(trial => trial.is_preview and is_troubled(subject, trial.check.faults))
}

fn first_to_work(
  all: [Guess],
  story: Story,
  subject: Subject,
  before: [Trial],
  goal: Goal,
) -> Fix? {
  proved require are_trials_of(before, story)
  claim if result is some(fix) {
    meets(goal, story, subject, fix.change)
      and is_first_to_work(all, story, subject, fix.change, goal)
  } else {
    none_works(all, story, subject, goal)
  }

  claim if result is some(fix) {
    changed = fix.change.applied_to(story)
    every size: Screen {
      fix.remaining.has(size)
        == (is_checked(story, size) and is_troubled_at(changed, subject, size))
    }
  }

  for guess in all {
    after = try_change(story, subject, guess.change, before, goal) else continue
    troubled = after.filter(trial => is_troubled(subject, trial.check.faults))
    return Fix {
      summary: guess.summary,
      change: guess.change,
      remaining: troubled.map(trial => trial.screen()),
    }
  }

  none
}
