// A story as Fix finds it at each checked size, and how a changed story compares with that.
import ./changes { Change }
import ./checks { Check, check_at, is_checked, is_previewed, other_sizes, preview_sizes }
import ./faults { part_at_fault }
import ./findings { Finding, Subject, is_troubled }
import ./layout { Layout, Placed, lay_out }
import ./lines { can_read_line, lost_lines }
import ./promises {
  Goal, can_be_tried, cures_at, faults_on, is_harmless_at, keeps_lines, keeps_sights, keeps_working,
  meets,
}
import ./screens { Screen }
import ./sight { sights }
import ./story { Story }

// `sights` has the ids of what a reader gets to see at this size.
pub data Trial { is_preview: Bool, layout: Layout, check: Check<Screen>, sights: List<Int> }

pub fn Trial.screen(self) -> Screen { @check.place }

pub spec fn Trial.is_of(self, story: Story) -> Bool {
  can_be_tried(story, @screen())
    and @layout == lay_out(story.blocks, @screen())
    and @check.faults == faults_on(lay_out(story.blocks, @screen()))
    and @sights == sights(lay_out(story.blocks, @screen()))
}

// There's a trial for each checked size, and for no other.
pub spec fn are_trials_of(trials: [Trial], story: Story) -> Bool {
  (every trial in trials {
    trial.is_of(story)
      and is_checked(story, trial.screen())
      and trial.is_preview == is_previewed(story, trial.screen())
  })
    and every size: Screen {
      if is_checked(story, size) {
        any trial in trials { trial.screen() == size }
      }
    }
}

pub fn try_each_size(story: Story) -> List<Trial> {
  claim are_trials_of(result, story)

  preview_sizes(story).map(size => try_at(story, size, true))
    + other_sizes(story).map(size => try_at(story, size, false))
}

fn try_at(story: Story, size: Screen, is_preview: Bool) -> Trial {
  claim result.is_of(story) and result.screen() == size and result.is_preview == is_preview

  (page, check) = check_at(story, size, size)
  Trial { is_preview, sights: sights(page), layout: page, check }
}

// Gives the changed story's trials, or none as soon as the change is seen to miss its goal.
pub fn try_change(
  story: Story,
  subject: Subject,
  change: Change,
  before: [Trial],
  goal: Goal,
) -> List<Trial>? {
  proved require are_trials_of(before, story)
  claim (result is not none) == meets(goal, story, subject, change)
  claim if result is some(trials) {
    trials.size == before.size and every i, trial in trials {
      trial.is_of(change.applied_to(story)) and trial.screen() == before[i].screen()
    }
  }

  changed = change.applied_to(copy story)
  var after = List<Trial>()
  for at, earlier in before {
    invariant after.size == at
    invariant every i, trial in after {
      trial.is_of(changed)
        and trial.screen() == before[i].screen()
        and keeps_working(before[i].layout, trial.layout)
        and keeps_sights(before[i].layout, trial.layout)
        and if goal == :everywhere or before[i].is_preview {
          cures_at(changed, subject, change, trial.screen())
        }
    }

    later = try_at(changed, earlier.screen(), earlier.is_preview)
    if not (works_as_well(earlier, later) and shows_as_much(earlier, later)) { return none }
    if (goal == :everywhere or later.is_preview) and not cures(subject, change, later) {
      return none
    }

    after.push(later)
  }

  // Lines take longest, so they're left for the few changes that get so far.
  for i, later in after {
    invariant every j in 0..i { is_harmless_at(story, changed, before[j].screen()) }

    if not reads_as_well(before[i].layout, later.layout) { return none }
  }

  after
}

fn cures(subject: Subject, change: Change, after: Trial) -> Bool {
  if change is :set_effect(moved) and not after.sights.has(moved.id) { return false }

  not is_troubled(subject, after.check.faults)
}

fn works_as_well(before: Trial, after: Trial) -> Bool {
  proved require before.check.faults == faults_on(before.layout)
  proved require after.check.faults == faults_on(after.layout)
  claim result == keeps_working(before.layout, after.layout)

  after.check.faults.all(finding => was_troubled(before, finding))
}

fn was_troubled(before: Trial, finding: Finding) -> Bool {
  before.check.faults.any(
    known => known.subject == finding.subject
      and part_at_fault(known.problem) == part_at_fault(finding.problem)
  )
}

fn shows_as_much(before: Trial, after: Trial) -> Bool {
  proved require before.sights == sights(before.layout) and after.sights == sights(after.layout)
  claim result == keeps_sights(before.layout, after.layout)

  before.sights.all(id => after.sights.has(id))
}

fn reads_as_well(before: Layout, after: Layout) -> Bool {
  claim result == keeps_lines(before, after)

  before.blocks.all(
    placed => after.blocks.any(
      later => later.id == placed.id
        and later.content == placed.content
        and later.extent == placed.extent
        and loses_no_more_lines(before, placed, after, later)
    )
  )
}

fn loses_no_more_lines(before: Layout, placed: Placed, after: Layout, later: Placed) -> Bool {
  proved require before.blocks.has(placed) and after.blocks.has(later)
  proved require later.extent == placed.extent
  claim result == every line: Size {
    if can_read_line(before, placed, line) { can_read_line(after, later, line) }
  }

  lost = lost_lines(after, later)
  if lost.is_empty() { return true }

  already_lost = lost_lines(before, placed)
  lost.all(line => already_lost.has(line))
}
