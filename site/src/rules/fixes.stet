// Looks for one small change that solves a problem. The guesses needn't be good, since each is
// tried on every checked size before it's offered.
import ./changes { Change }
import ./checks { is_checked, is_previewed, other_sizes, preview_sizes }
import ./findings { Finding, Problem, Subject, inspect }
import ./layout { lay_out }
import ./presets { reaching }
import ./screens { Screen, max_amount, vh }
import ./story { Anchor, Effect, Story }
import ./visibility { sights }

// `remaining` is how many of the other sizes will still have the problem.
pub data Fix { summary: Text, change: Change, remaining: Size = 0 }

pub fn find_fix(story: Story, subject: Subject) -> Fix? {
  spec tried = guesses(story, subject, try_each_size(story))

  // Whichever change it takes, that troubles and hides nothing on any checked size. No problem is
  // solved by deleting what had it.
  claim if result is some(fix) {
    is_small(fix.change, story) and is_harmless(story, fix.change.applied_to(story))
  }

  // The previews are always rid of the problem, and it counts the sizes that aren't.
  claim if result is some(fix) {
    cures_previews(story, subject, fix.change)
      and fix.remaining == other_sizes(story)
        .count(size => has_problem(fix.change.applied_to(story), subject, size))
  }

  // It takes the first guess that works on every checked size.
  claim every i, guess in tried {
    if works_everywhere(story, subject, guess.change) {
      result is some(fix)
        and works_everywhere(story, subject, fix.change)
        and tried[..i + 1].any(earlier => earlier.change == fix.change)
    }
  }

  // Failing that, it takes the first that works on the previews, but only if one has the problem.
  claim if result is some(fix) and not is_on_a_preview(story, subject) {
    works_everywhere(story, subject, fix.change)
  }

  claim every i, guess in tried {
    if is_on_a_preview(story, subject) and works_on_previews(story, subject, guess.change) {
      result is some(fix)
        and (works_everywhere(story, subject, fix.change)
          or tried[..i + 1].any(earlier => earlier.change == fix.change))
    }
  }

  before = try_each_size(story)
  all = guesses(story, subject, before)
  if all.first_where(guess => works(story, subject, guess.change, before, :everywhere))
      is some(fix) {
    return fix
  }

  if not before.any(trial => trial.is_preview and trial.troubles(subject)) { return none }
  fix = try all.first_where(guess => works(story, subject, guess.change, before, :previews))
  fixed = fix.change.applied_to(copy story)
  Fix { ..fix, remaining: other_sizes(story).count(size => has_problem(fixed, subject, size)) }
}

spec fn works_everywhere(story: Story, subject: Subject, change: Change) -> Bool {
  is_harmless(story, change.applied_to(story)) and every size: Screen {
    if is_checked(story, size) { cures_at(story, subject, change, size) }
  }
}

spec fn works_on_previews(story: Story, subject: Subject, change: Change) -> Bool {
  is_harmless(story, change.applied_to(story)) and cures_previews(story, subject, change)
}

spec fn cures_previews(story: Story, subject: Subject, change: Change) -> Bool {
  every size: Screen {
    if is_previewed(story, size) { cures_at(story, subject, change, size) }
  }
}

spec fn is_on_a_preview(story: Story, subject: Subject) -> Bool {
  any size: Screen {
    is_previewed(story, size) and has_problem(story, subject, size)
  }
}

// The subject has no problem left at this size, and an effect that was moved plays in sight.
spec fn cures_at(story: Story, subject: Subject, change: Change, size: Screen) -> Bool {
  after = lay_out(change.applied_to(story).blocks, size)
  (every finding in inspect(after) { finding.subject != subject })
    and if change is :set_effect(moved) { sights(after).has(moved.id) }
}

spec fn is_harmless(story: Story, changed: Story) -> Bool {
  every size: Screen {
    if is_checked(story, size) { is_harmless_at(story, changed, size) }
  }
}

// A pin that ended still ends, text that could be read still can, a picture that was seen still is,
// and an effect that worked still does. A reader sees all that they saw before.
spec fn is_harmless_at(story: Story, changed: Story, size: Screen) -> Bool {
  (before, after) = (lay_out(story.blocks, size), lay_out(changed.blocks, size))
  (every id in sights(before) { sights(after).has(id) }) and every finding in inspect(after) {
    any known in inspect(before) {
      known.subject == finding.subject
        and (known.problem is :stuck(_)) == (finding.problem is :stuck(_))
        and (known.problem is :unreadable(_)) == (finding.problem is :unreadable(_))
        and (known.problem is :never_seen) == (finding.problem is :never_seen)
    }
  }
}

// The change adds space at the end, or moves one effect's start and end.
spec fn is_small(change: Change, story: Story) -> Bool {
  change is :add_block(:space(_), none) or any block in story.blocks {
    any effect in block.effects { retimes(change, effect) }
  }
}

spec fn retimes(change: Change, effect: Effect) -> Bool {
  change is :set_effect(changed)
    and Effect { ..changed, start: effect.start, end: effect.end } == effect
}

fn has_problem(story: Story, subject: Subject, size: Screen) -> Bool {
  inspect(lay_out(story.blocks, size)).any(finding => finding.subject == subject)
}

// A story as it turns out at one size.
type Trial {
  size: Screen,
  is_preview: Bool,
  page_height: Int,
  findings: List<Finding>,
  sights: List<Int>,
}

fn Trial.troubles(self, subject: Subject) -> Bool {
  @findings.any(finding => finding.subject == subject)
}

fn try_each_size(story: Story) -> List<Trial> {
  preview_sizes(story).map(size => try_at(story, size, true))
    + other_sizes(story).map(size => try_at(story, size, false))
}

fn try_at(story: Story, size: Screen, is_preview: Bool) -> Trial {
  page = lay_out(story.blocks, size)
  Trial {
    size,
    is_preview,
    page_height: page.height,
    findings: inspect(page),
    sights: sights(page),
  }
}

// Where a change has to solve the problem.
type Goal = everywhere | previews

fn works(story: Story, subject: Subject, change: Change, before: [Trial], goal: Goal) -> Bool {
  changed = change.applied_to(copy story)
  before.all(earlier => {
    after = try_at(changed, earlier.size, earlier.is_preview)
    does_no_harm(earlier, after)
      and ((goal == :previews and not earlier.is_preview) or cures(subject, change, after))
  })
}

fn cures(subject: Subject, change: Change, after: Trial) -> Bool {
  if change is :set_effect(moved) and not after.sights.has(moved.id) { return false }

  not after.troubles(subject)
}

fn does_no_harm(before: Trial, after: Trial) -> Bool {
  before.sights.all(id => after.sights.has(id))
    and after.findings.all(finding => was_troubled(before, finding))
}

fn was_troubled(before: Trial, finding: Finding) -> Bool {
  before.findings.any(
    known => known.subject == finding.subject
      and part_with(known.problem) == part_with(finding.problem)
  )
}

// A block's pin may fail while its text or picture works, or the other way round.
type Part = pin | text | picture | effect

fn part_with(problem: Problem) -> Part {
  match problem {
    :stuck(_) => :pin
    :unreadable(_) => :text
    :never_seen => :picture
    :unfinished(_) | :already_over | :instant | :plays_unseen => :effect
  }
}

fn guesses(story: Story, subject: Subject, trials: [Trial]) -> List<Fix> {
  claim every guess in result { is_small(guess.change, story) and guess.remaining == 0 }

  suspects = story.blocks.flat_map(
    block => block.effects.filter(
      effect => subject == :block(block.id) or subject == :effect(effect.id)
    )
  )

  // Room for every size may harm something, where room for just the previews doesn't.
  subjects = [subject] + suspects.map(effect => Subject.effect(effect.id))
  for_all = room_needed(subjects, trials)
  for_previews = room_needed(subjects, trials.filter(trial => trial.is_preview))

  var found = List<Fix>()
  if 0 < for_all <= max_amount { found.push(more_room(for_all)) }
  if 0 < for_previews <= max_amount and for_previews < for_all {
    found.push(more_room(for_previews))
  }

  found + suspects.flat_map(retimings)
}

fn more_room(room: Int) -> Fix {
  Fix {
    summary: "Added {room} vh of space at the end.",
    change: :add_block(:space(vh(room)), none),
  }
}

// How many vh longer the page has to be, for these to end within it at each of these sizes.
fn room_needed(subjects: [Subject], trials: [Trial]) -> Int {
  var most = 0
  for trial in trials {
    unfilled = max(trial.size.height - trial.page_height, 0)
    for finding in trial.findings {
      if subjects.has(finding.subject) and finding.problem is :unfinished(excess) | :stuck(excess) {
        most = max(most, (100 * (excess + unfilled)).ceil_div(trial.size.height))
      }
    }
  }

  most
}

fn retimings(effect: Effect) -> List<Fix> {
  claim every guess in result { retimes(guess.change, effect) and guess.remaining == 0 }

  name = "“{effect.title()}”"
  [
    Fix {
      summary: "{name} now ends when its block is in the middle of the screen.",
      change: :set_effect(Effect { ..effect, end: :at(reaching(:middle_reaches, 50)) }),
    },
    Fix {
      summary: "{name} now lasts for a quarter of a screen.",
      change: :set_effect(Effect { ..effect, end: :after(vh(25)) }),
    },
    Fix {
      summary: "{name} now plays in the page's first quarter of a screen.",
      change: :set_effect(Effect {
        ..effect,
        start: Anchor { event: :page_top },
        end: :after(vh(25)),
      }),
    },
  ]
}
