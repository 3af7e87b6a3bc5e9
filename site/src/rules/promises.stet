// What Fix promises about a change, in the words that its claims use. None of this is ever run.
import ./changes { Change }
import ./checks { is_checked, is_previewed }
import ./faults { faults_among }
import ./findings { Finding, Subject, inspect }
import ./layout { Layout, lay_out }
import ./lines { can_read_line }
import ./screens { Screen }
import ./sight { sights }
import ./story { Effect, Story }

// Where a change has to solve the problem.
pub type Goal = everywhere | previews

// The change adds space at the end, or moves one effect's start and end.
pub spec fn is_small(change: Change, story: Story) -> Bool {
  change is :add_block(:space(_), none) or any block in story.blocks {
    any effect in block.effects { retimes(change, effect) }
  }
}

pub spec fn retimes(change: Change, effect: Effect) -> Bool {
  change is :set_effect(changed)
    and Effect { ..changed, start: effect.start, end: effect.end } == effect
}

// The change solves the problem where it has to, and does no harm on any checked size.
pub spec fn meets(goal: Goal, story: Story, subject: Subject, change: Change) -> Bool {
  opaque

  changed = change.applied_to(story)
  every size: Screen {
    if is_checked(story, size) {
      can_be_tried(changed, size)
        and is_harmless_at(story, changed, size)
        and if goal == :everywhere or is_previewed(story, size) {
          cures_at(changed, subject, change, size)
        }
    }
  }
}

pub spec fn is_on_a_preview(story: Story, subject: Subject) -> Bool {
  any size: Screen {
    is_previewed(story, size) and is_troubled_at(story, subject, size)
  }
}

pub spec fn is_troubled_at(story: Story, subject: Subject, size: Screen) -> Bool {
  any finding in faults_on(lay_out(story.blocks, size)) { finding.subject == subject }
}

// The subject has no problem left at this size, and an effect that was moved plays in sight.
pub spec fn cures_at(changed: Story, subject: Subject, change: Change, size: Screen) -> Bool {
  not is_troubled_at(changed, subject, size)
    and if change is :set_effect(moved) { sights(lay_out(changed.blocks, size)).has(moved.id) }
}

// Whatever worked still does, and a reader sees all that they saw before.
pub spec fn is_harmless_at(story: Story, changed: Story, size: Screen) -> Bool {
  opaque

  (before, after) = (lay_out(story.blocks, size), lay_out(changed.blocks, size))
  keeps_working(before, after) and keeps_sights(before, after) and keeps_lines(before, after)
}

// A pin that ended still ends, text that could be read still can, a picture that was seen still is,
// and an effect that worked still does.
pub spec fn keeps_working(before: Layout, after: Layout) -> Bool {
  opaque

  every finding in faults_on(after) {
    any known in faults_on(before) {
      known.subject == finding.subject
        and (known.problem is :stuck(_)) == (finding.problem is :stuck(_))
        and (known.problem is :unreadable(_)) == (finding.problem is :unreadable(_))
        and (known.problem is :never_seen) == (finding.problem is :never_seen)
    }
  }
}

// A picture that was fully visible still is, and an effect that played in sight still does.
pub spec fn keeps_sights(before: Layout, after: Layout) -> Bool {
  opaque

  every id in sights(before) { sights(after).has(id) }
}

// Each block still has the same lines, and each of those that could be read still can, whatever
// else is wrong with its text.
pub spec fn keeps_lines(before: Layout, after: Layout) -> Bool {
  opaque

  every placed in before.blocks {
    any later in after.blocks {
      later.id == placed.id
        and later.content == placed.content
        and later.extent == placed.extent
        and every line: Size {
          if can_read_line(before, placed, line) { can_read_line(after, later, line) }
        }
    }
  }
}

pub spec fn faults_on(page: Layout) -> List<Finding> { faults_among(inspect(page)) }

// None of the numbers overflows.
pub spec fn can_be_tried(story: Story, size: Screen) -> Bool {
  lay_out(story.blocks, size) returns _
    and faults_among(inspect(lay_out(story.blocks, size))) returns _
    and sights(lay_out(story.blocks, size)) returns _
}
