// Looks for one small change that solves a problem. The guesses needn't be good, since each is
// tried on every checked size before it's offered. A trial has every fault, whatever is marked as
// intended, so that a marked block is spared like any other.
import ./changes { Change }
import ./checks { Check, check_at, is_checked, is_previewed, other_sizes, preview_sizes }
import ./faults { faults_among, part_at_fault }
import ./findings { Finding, Subject, inspect, is_troubled }
import ./layout { Layout, Placed, lay_out }
import ./lines { can_read_line, lost_lines }
import ./presets { reaching }
import ./screens { Screen, max_amount, vh }
import ./sight { sights }
import ./story { Anchor, Effect, Story }

// `remaining` has the sizes that will still have the problem.
pub data Fix { summary: Text, change: Change, remaining: List<Screen> = [] }

// Where a change has to solve the problem.
type Goal = everywhere | previews

pub fn find_fix(story: Story, subject: Subject) -> Fix? {
  // No problem is solved by deleting what had it.
  claim if result is some(fix) { is_small(fix.change, story) }

  // On every checked size, it troubles and hides nothing, and either solves the problem or says
  // that it remains. It never remains on a preview.
  claim if result is some(fix) {
    changed = fix.change.applied_to(story)
    every size: Screen {
      if is_checked(story, size) {
        is_harmless_at(story, changed, size)
          and fix.remaining.has(size) == is_troubled_at(changed, subject, size)
          and if is_previewed(story, size) { cures_at(changed, subject, fix.change, size) }
      } else {
        not fix.remaining.has(size)
      }
    }
  }

  // It never takes away a line that a reader could read, whatever else is wrong with its text.
  claim if result is some(fix) {
    every size: Screen {
      if is_checked(story, size) { keeps_lines_at(story, fix.change.applied_to(story), size) }
    }
  }

  // It takes the first guess that works on every checked size. Failing that, if a preview has the
  // problem, it takes the first that works on the previews.
  spec tried = guesses(story, subject, try_each_size(story))
  claim if result is some(fix) {
    is_first_to_work(tried, story, subject, fix.change, :everywhere)
      or (none_works(tried, story, subject, :everywhere)
        and is_on_a_preview(story, subject)
        and is_first_to_work(tried, story, subject, fix.change, :previews))
  }

  // It only gives up once every guess has failed.
  claim if result is none {
    none_works(tried, story, subject, :everywhere)
      and (not is_on_a_preview(story, subject) or none_works(tried, story, subject, :previews))
  }

  before = try_each_size(story)
  all = guesses(story, subject, before)
  if first_to_work(all, story, subject, before, :everywhere) is some(fix) { return fix }
  if not troubles_a_preview(story, subject, before) { return none }

  fix = try first_to_work(all, story, subject, before, :previews)
  changed = fix.change.applied_to(copy story)
  Fix { ..fix, remaining: other_sizes(story).filter(size => has_problem(changed, subject, size)) }
}

spec fn is_first_to_work(
  tried: [Fix],
  story: Story,
  subject: Subject,
  change: Change,
  goal: Goal,
) -> Bool {
  any i, guess in tried {
    guess.change == change
      and meets(goal, story, subject, change)
      and every j in 0..i { not meets(goal, story, subject, tried[j].change) }
  }
}

spec fn none_works(tried: [Fix], story: Story, subject: Subject, goal: Goal) -> Bool {
  every guess in tried { not meets(goal, story, subject, guess.change) }
}

// The change solves the problem where it has to, and does no harm on any checked size.
spec fn meets(goal: Goal, story: Story, subject: Subject, change: Change) -> Bool {
  opaque

  changed = change.applied_to(story)
  every size: Screen {
    if is_checked(story, size) {
      can_be_tried(changed, size)
        and is_harmless_at(story, changed, size)
        and keeps_lines_at(story, changed, size)
        and if goal == :everywhere or is_previewed(story, size) {
          cures_at(changed, subject, change, size)
        }
    }
  }
}

spec fn is_on_a_preview(story: Story, subject: Subject) -> Bool {
  any size: Screen {
    is_previewed(story, size) and is_troubled_at(story, subject, size)
  }
}

spec fn is_troubled_at(story: Story, subject: Subject, size: Screen) -> Bool {
  any finding in faults(lay_out(story.blocks, size)) { finding.subject == subject }
}

// The subject has no problem left at this size, and an effect that was moved plays in sight.
spec fn cures_at(changed: Story, subject: Subject, change: Change, size: Screen) -> Bool {
  not is_troubled_at(changed, subject, size)
    and if change is :set_effect(moved) { sights(lay_out(changed.blocks, size)).has(moved.id) }
}

// A pin that ended still ends, text that could be read still can, a picture that was seen still is,
// and an effect that worked still does. A reader sees all that they saw before.
spec fn is_harmless_at(story: Story, changed: Story, size: Screen) -> Bool {
  opaque

  (before, after) = (lay_out(story.blocks, size), lay_out(changed.blocks, size))
  (every id in sights(before) { sights(after).has(id) }) and every finding in faults(after) {
    any known in faults(before) {
      known.subject == finding.subject
        and (known.problem is :stuck(_)) == (finding.problem is :stuck(_))
        and (known.problem is :unreadable(_)) == (finding.problem is :unreadable(_))
        and (known.problem is :never_seen) == (finding.problem is :never_seen)
    }
  }
}

// Each block still has the same lines, and each of those that could be read still can.
spec fn keeps_lines_at(story: Story, changed: Story, size: Screen) -> Bool {
  opaque

  (before, after) = (lay_out(story.blocks, size), lay_out(changed.blocks, size))
  every placed in before.blocks {
    any later in after.blocks {
      later.id == placed.id
        and later.content == placed.content
        and later.extent == placed.extent
        and every line: Size {
          if can_read_line(before, placed, line) { can_read_line(after, later, line) }
        }
    }
  }
}

// The change adds space at the end, or moves one effect's start and end.
spec fn is_small(change: Change, story: Story) -> Bool {
  change is :add_block(:space(_), none) or any block in story.blocks {
    any effect in block.effects { retimes(change, effect) }
  }
}

spec fn retimes(change: Change, effect: Effect) -> Bool {
  change is :set_effect(changed)
    and Effect { ..changed, start: effect.start, end: effect.end } == effect
}

spec fn faults(page: Layout) -> List<Finding> { faults_among(inspect(page)) }

fn has_problem(story: Story, subject: Subject, size: Screen) -> Bool {
  is_troubled(subject, check_at(story, size, size).1.faults)
}

// A story as it turns out at one size. `sights` has the ids of what a reader gets to see there.
type Trial { is_preview: Bool, layout: Layout, check: Check<Screen>, sights: List<Int> }

fn Trial.screen(self) -> Screen { @check.place }

// None of the numbers overflows.
spec fn can_be_tried(story: Story, size: Screen) -> Bool {
  lay_out(story.blocks, size) returns _
    and faults_among(inspect(lay_out(story.blocks, size))) returns _
    and sights(lay_out(story.blocks, size)) returns _
}

spec fn Trial.is_of(self, story: Story) -> Bool {
  can_be_tried(story, @screen())
    and @layout == lay_out(story.blocks, @screen())
    and @check.faults == faults(lay_out(story.blocks, @screen()))
    and @sights == sights(lay_out(story.blocks, @screen()))
}

// There's a trial for each checked size, and for no other.
spec fn are_trials_of(trials: [Trial], story: Story) -> Bool {
  (every trial in trials {
    trial.is_of(story)
      and is_checked(story, trial.screen())
      and trial.is_preview == is_previewed(story, trial.screen())
  })
    and every size: Screen {
      if is_checked(story, size) {
        any trial in trials { trial.screen() == size }
      }
    }
}

fn try_each_size(story: Story) -> List<Trial> {
  claim are_trials_of(result, story)

  preview_sizes(story).map(size => try_at(story, size, true))
    + other_sizes(story).map(size => try_at(story, size, false))
}

fn try_at(story: Story, size: Screen, is_preview: Bool) -> Trial {
  claim result.is_of(story) and result.screen() == size and result.is_preview == is_preview

  (page, check) = check_at(story, size, size)
  Trial { is_preview, sights: sights(page), layout: page, check }
}

fn troubles_a_preview(story: Story, subject: Subject, trials: [Trial]) -> Bool {
  proved require are_trials_of(trials, story)
  claim result == is_on_a_preview(story, subject)

  trials.any(trial => trial.is_preview and is_troubled(subject, trial.check.faults))
}

fn first_to_work(all: [Fix], story: Story, subject: Subject, before: [Trial], goal: Goal) -> Fix? {
  proved require are_trials_of(before, story)
  claim if result is some(fix) {
    all.has(fix) and is_first_to_work(all, story, subject, fix.change, goal)
  } else {
    none_works(all, story, subject, goal)
  }

  all.first_where(guess => works(story, subject, guess.change, before, goal))
}

fn works(story: Story, subject: Subject, change: Change, before: [Trial], goal: Goal) -> Bool {
  proved require are_trials_of(before, story)
  claim result == meets(goal, story, subject, change)

  changed = change.applied_to(copy story)
  before.all(earlier => {
    after = try_at(changed, earlier.screen(), earlier.is_preview)
    does_no_harm(story, changed, earlier, after)
      and ((goal == :previews and not earlier.is_preview) or cures(subject, change, after))
  })
    // This takes longest, so it's left for the few guesses that get so far.
    and before.all(earlier => keeps_lines(story, changed, earlier.screen()))
}

fn keeps_lines(story: Story, changed: Story, size: Screen) -> Bool {
  claim result == keeps_lines_at(story, changed, size)

  (before, after) = (lay_out(story.blocks, size), lay_out(changed.blocks, size))
  before.blocks.all(
    placed => after.blocks.any(
      later => later.id == placed.id
        and later.content == placed.content
        and later.extent == placed.extent
        and loses_no_more_lines(before, placed, after, later)
    )
  )
}

fn loses_no_more_lines(before: Layout, placed: Placed, after: Layout, later: Placed) -> Bool {
  proved require before.blocks.has(placed) and after.blocks.has(later)
  proved require later.extent == placed.extent
  claim result == every line: Size {
    if can_read_line(before, placed, line) { can_read_line(after, later, line) }
  }

  lost = lost_lines(after, later)
  if lost.is_empty() { return true }

  already_lost = lost_lines(before, placed)
  lost.all(line => already_lost.has(line))
}

fn cures(subject: Subject, change: Change, after: Trial) -> Bool {
  if change is :set_effect(moved) and not after.sights.has(moved.id) { return false }

  not is_troubled(subject, after.check.faults)
}

fn does_no_harm(story: Story, changed: Story, before: Trial, after: Trial) -> Bool {
  proved require before.is_of(story) and after.is_of(changed) and before.screen() == after.screen()
  claim result == is_harmless_at(story, changed, before.screen())

  before.sights.all(id => after.sights.has(id))
    and after.check.faults.all(finding => was_troubled(before, finding))
}

fn was_troubled(before: Trial, finding: Finding) -> Bool {
  before.check.faults.any(
    known => known.subject == finding.subject
      and part_at_fault(known.problem) == part_at_fault(finding.problem)
  )
}

fn guesses(story: Story, subject: Subject, trials: [Trial]) -> List<Fix> {
  claim every guess in result { is_small(guess.change, story) and guess.remaining.is_empty() }

  suspects = story.blocks.flat_map(
    block => block.effects.filter(
      effect => subject == :block(block.id) or subject == :effect(effect.id)
    )
  )

  // Room for every size may harm something, where room for just the previews doesn't.
  subjects = [subject] + suspects.map(effect => Subject.effect(effect.id))
  for_all = room_needed(subjects, trials)
  for_previews = room_needed(subjects, trials.filter(trial => trial.is_preview))

  var found = List<Fix>()
  if 0 < for_all <= max_amount { found.push(more_room(for_all)) }
  if 0 < for_previews <= max_amount and for_previews < for_all {
    found.push(more_room(for_previews))
  }

  found + suspects.flat_map(retimings)
}

fn more_room(room: Int) -> Fix {
  Fix {
    summary: "Added {room} vh of space at the end.",
    change: :add_block(:space(vh(room)), none),
  }
}

// How many vh longer the page has to be, for these to end within it at each of these sizes.
fn room_needed(subjects: [Subject], trials: [Trial]) -> Int {
  var most = 0
  for trial in trials {
    unfilled = max(trial.screen().height - trial.layout.height, 0)
    for finding in trial.check.faults {
      if subjects.has(finding.subject) and finding.problem is :unfinished(excess) | :stuck(excess) {
        most = max(most, (100 * (excess + unfilled)).ceil_div(trial.screen().height))
      }
    }
  }

  most
}

fn retimings(effect: Effect) -> List<Fix> {
  claim every guess in result { retimes(guess.change, effect) and guess.remaining.is_empty() }

  name = "“{effect.title()}”"
  [
    Fix {
      summary: "{name} now ends when its block is in the middle of the screen.",
      change: :set_effect(Effect { ..effect, end: :at(reaching(:middle_reaches, 50)) }),
    },
    Fix {
      summary: "{name} now lasts for a quarter of a screen.",
      change: :set_effect(Effect { ..effect, end: :after(vh(25)) }),
    },
    Fix {
      summary: "{name} now plays in the page's first quarter of a screen.",
      change: :set_effect(Effect {
        ..effect,
        start: Anchor { event: :page_top },
        end: :after(vh(25)),
      }),
    },
  ]
}
