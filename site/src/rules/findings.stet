// Finds what goes wrong with a story on each screen.
import ./anchors { Range }
import ./layout { Layout, Placed, Timed, differ_only_in_marks, lay_out, marks_change_no_layout }
import ./look { whole }
import ./screens { Device, Screen }
import ./story { Block, Story }
import ./typeset { first_cut_word }
import ./visibility {
  is_ever_fully_visible, is_ever_shown_whole, is_never_fully_visible, is_in_sight_during,
  is_on_screen, is_out_of_sight, is_never_shown_whole, widest_passage,
}

pub type Subject = block(id: Int) | effect(id: Int)

pub fn Subject.id(self) -> Int {
  match self {
    :block(id) | :effect(id) => id
  }
}

pub spec fn is_part_of(story: Story, subject: Subject) -> Bool {
  any block in story.blocks {
    subject == :block(block.id) or any effect in block.effects { subject == :effect(effect.id) }
  }
}

pub type Problem =
  | unfinished(excess: Int)  // An effect ends this far beyond the bottom.
  | already_over             // An effect has ended when the page opens.
  | instant                  // An effect has no distance to play in.
  | plays_unseen             // An effect's block is out of sight while it plays.
  | stuck(excess: Int)       // A pin ends this far beyond the bottom.
  | unreadable(Obstacle)     // Text is never fully visible.
  | word_cut(word: Text)     // This is the first word of a text that's too long for a line.
  | never_seen               // A picture is never in sight.

pub type Obstacle = too_tall(excess: Int) | faded | cut_off | covered | overlapped

// No space or timing mends a cut word.
pub fn Problem.is_for_fix(self) -> Bool { self is not :word_cut(_) }

pub data Finding { subject: Subject, problem: Problem }

// The subject is a block that's marked as intended, or one of its effects.
pub spec fn is_set_aside(story: Story, subject: Subject) -> Bool {
  opaque

  any block in story.blocks {
    block.is_intended
      and (subject == :block(block.id)
        or any effect in block.effects { subject == :effect(effect.id) })
  }
}

// Marks only come in once a whole page has been inspected, so a marked block still troubles others.
pub fn left_to_mend(story: Story, found: [Finding]) -> List<Finding> {
  claim result == found.filter(finding => not is_set_aside(story, finding.subject))
  claim every finding: Finding {
    result.has(finding) == (found.has(finding) and not is_set_aside(story, finding.subject))
  }

  claim if every block in story.blocks { not block.is_intended } { result == found }

  found.filter(finding => not is_marked(story, finding.subject))
}

// An effect that ends beyond the bottom is always reported. In a marked block, that's as a note.
pub fn left_to_note(story: Story, found: [Finding]) -> List<Finding> {
  claim every finding: Finding {
    result.has(finding)
      == (found.has(finding)
        and finding.problem is :unfinished(_)
        and is_set_aside(story, finding.subject))
  }

  found.filter(finding => finding.problem is :unfinished(_) and is_marked(story, finding.subject))
}

fn is_marked(story: Story, subject: Subject) -> Bool {
  claim result == is_set_aside(story, subject)

  story.blocks.any(block => block.is_intended and includes(block, subject))
}

fn includes(block: Block, subject: Subject) -> Bool {
  match subject {
    :block(id) => block.id == id
    :effect(id) => block.effects.any(effect => effect.id == id)
  }
}

// A story as it turns out on one device. The findings are those that are left to mend, and the
// notes are those that are set aside but still reported.
pub data Outcome {
  key device: Device,
  layout: Layout,
  findings: List<Finding>,
  notes: List<Finding>,
}

pub fn Outcome.is_troubled(self, subject: Subject) -> Bool {
  @findings.any(finding => finding.subject == subject)
}

// The outcomes are in the order of `Device.all`.
pub fn try_everywhere(story: Story) -> List<Outcome> {
  claim result.map(outcome => outcome.device) == Device.all
  claim every outcome in result {
    outcome.layout == lay_out(story.blocks, story.screens.of(outcome.device))
      and outcome.findings == left_to_mend(story, inspect(outcome.layout))
      and outcome.notes == left_to_note(story, inspect(outcome.layout))
  }

  claim every outcome in result {
    every finding in outcome.findings { is_part_of(story, finding.subject) }
  }

  Device.all.map(device => try_on(story, device))
}

fn try_on(story: Story, device: Device) -> Outcome {
  claim every finding in result.findings { is_part_of(story, finding.subject) }

  page = lay_out(story.blocks, story.screens.of(device))
  found = inspect(page)
  prove every finding in found { is_part_of(story, finding.subject) }

  Outcome {
    device,
    findings: left_to_mend(story, found),
    notes: left_to_note(story, found),
    layout: page,
  }
}

pub fn inspect(page: Layout) -> List<Finding> {
  // Every effect whose end lies beyond the bottom is reported.
  claim every placed in page.blocks {
    every timed in placed.effects {
      if timed.range.end > page.max_scroll {
        any finding in result { reports_overrun(finding, timed, page) }
      }
    }
  }

  // All text can be read somewhere, unless it's reported.
  claim every placed in page.blocks {
    if is_lost_text(page, placed) {
      any finding in result { reports_lost_text(finding, placed, page) }
    }
  }

  // Neither kind of report is ever a false alarm.
  claim every finding in result {
    if finding.problem is :unfinished(_) {
      any placed in page.blocks {
        any timed in placed.effects { reports_overrun(finding, timed, page) }
      }
    }
  }

  claim every finding in result {
    if finding.problem is :unreadable(_) {
      any placed in page.blocks {
        reports_lost_text(finding, placed, page) and is_lost_text(page, placed)
      }
    }
  }

  // Every pin that outlasts the page is reported, and every effect that doesn't play.
  claim every placed in page.blocks {
    if is_stuck(page, placed) {
      any finding in result { reports_stuck(finding, placed, page) }
    }
  }

  claim every placed in page.blocks {
    every timed in placed.effects {
      if not plays(page, timed) {
        any finding in result { finding.subject == :effect(timed.effect.id) }
      }
    }
  }

  // So is every effect that plays out of sight, and every picture that's never in sight.
  claim every placed in page.blocks {
    every timed in placed.effects {
      if plays_unseen(page, placed, timed) {
        result.has(Finding { subject: :effect(timed.effect.id), problem: :plays_unseen })
      }
    }
  }

  claim every placed in page.blocks {
    if is_lost_picture(page, placed) {
      result.has(Finding { subject: :block(placed.id), problem: :never_seen })
    }
  }

  // Each text's first cut word is reported, whatever else is.
  claim every placed in page.blocks {
    if cut_word_in(page, placed) is some(word) {
      result.has(Finding { subject: :block(placed.id), problem: :word_cut(word) })
    }
  }

  // Every finding is about something on the page that doesn't work.
  claim every finding in result {
    any placed in page.blocks { is_about_a_fault(finding, placed, page) }
  }

  page.blocks.flat_map(placed => inspect_block(page, placed))
}

spec fn reports_overrun(finding: Finding, timed: Timed, page: Layout) -> Bool {
  finding.subject == :effect(timed.effect.id)
    and finding.problem is :unfinished(excess)
    and excess > 0
    and excess == timed.range.end - page.max_scroll
}

// Other text gets the blame exactly when this text could be read without it.
spec fn reports_lost_text(finding: Finding, placed: Placed, page: Layout) -> Bool {
  finding.subject == :block(placed.id)
    and finding.problem is :unreadable(obstacle)
    and (obstacle == :overlapped) == not is_never_shown_whole(page, placed)
}

spec fn is_stuck(page: Layout, placed: Placed) -> Bool {
  placed.slot.pin_distance > 0
    and placed.slot.pin_start + placed.slot.pin_distance > page.max_scroll
}

spec fn reports_stuck(finding: Finding, placed: Placed, page: Layout) -> Bool {
  finding.subject == :block(placed.id)
    and finding.problem is :stuck(excess)
    and page.max_scroll + excess == placed.slot.pin_start + placed.slot.pin_distance
}

// The effect moves as a reader scrolls down, and ends by the bottom.
spec fn plays(page: Layout, timed: Timed) -> Bool {
  max(timed.range.start, 0) < timed.range.end <= page.max_scroll
}

// Empty space has nothing to show, so nobody misses its effects.
spec fn plays_unseen(page: Layout, placed: Placed, timed: Timed) -> Bool {
  plays(page, timed)
    and placed.content is not :space(_)
    and is_out_of_sight(page, placed, timed.range.start, timed.range.end)
}

spec fn is_lost_picture(page: Layout, placed: Placed) -> Bool {
  placed.content is :picture(_) and is_out_of_sight(page, placed, 0, page.max_scroll)
}

spec fn is_about_a_fault(finding: Finding, placed: Placed, page: Layout) -> Bool {
  match finding.problem {
    :stuck(_) => finding.subject == :block(placed.id) and is_stuck(page, placed)
    :unreadable(_) => finding.subject == :block(placed.id)
    :word_cut(word) => finding.subject == :block(placed.id) and cut_word_in(page, placed) == word
    :never_seen => finding.subject == :block(placed.id) and is_lost_picture(page, placed)
    :plays_unseen => any timed in placed.effects {
      finding.subject == :effect(timed.effect.id) and plays_unseen(page, placed, timed)
    }
    :unfinished(_) | :already_over | :instant => any timed in placed.effects {
      finding.subject == :effect(timed.effect.id) and not plays(page, timed)
    }
  }
}

spec fn is_lost_text(page: Layout, placed: Placed) -> Bool {
  placed.content is :words(_) and is_never_fully_visible(page, placed)
}

// If nothing is found, a reader who scrolls to the bottom leaves no effect half done.
pub proof fn a_clean_page_finishes(page: Layout) {
  require inspect(page).is_empty()
  claim every placed in page.blocks {
    every timed in placed.effects {
      timed.look_at(page.max_scroll) == timed.effect.track.last_pose().look()
    }
  }
}

// Marks hide nothing about the other blocks, and add nothing. So a block whose mark has come off
// has just the problems that it would have in a story with no marks.
pub proof fn marks_leave_other_blocks_alone(
  one: Story,
  other: Story,
  size: Screen,
  finding: Finding,
) {
  require differ_only_in_marks(one.blocks, other.blocks)
  require lay_out(one.blocks, size) returns _ and lay_out(other.blocks, size) returns _
  require not is_set_aside(one, finding.subject) and not is_set_aside(other, finding.subject)
  claim left_to_mend(one, inspect(lay_out(one.blocks, size))).has(finding)
    == left_to_mend(other, inspect(lay_out(other.blocks, size))).has(finding)

  marks_change_no_layout(one.blocks, other.blocks, size)
}

// No mark keeps an effect that ends beyond the bottom from being reported.
pub proof fn an_overrun_is_always_reported(story: Story, page: Layout) {
  claim every placed in page.blocks {
    every timed in placed.effects {
      if timed.range.end > page.max_scroll {
        (any finding in left_to_mend(story, inspect(page)) {
          reports_overrun(finding, timed, page)
        }) or any note in left_to_note(story, inspect(page)) { reports_overrun(note, timed, page) }
      }
    }
  }
}

// Where nothing is left to mend, a reader only loses text or the end of an effect, or meets a cut
// word, in a marked block.
pub proof fn only_marked_blocks_go_wrong_unreported(story: Story, page: Layout) {
  require left_to_mend(story, inspect(page)).is_empty()
  claim every placed in page.blocks {
    if is_lost_text(page, placed) or cut_word_in(page, placed) is not none {
      is_set_aside(story, :block(placed.id))
    }
  }

  claim every placed in page.blocks {
    every timed in placed.effects {
      is_set_aside(story, :effect(timed.effect.id))
        or timed.look_at(page.max_scroll) == timed.effect.track.last_pose().look()
    }
  }
}

fn inspect_block(page: Layout, placed: Placed) -> List<Finding> {
  var found = List<Finding>()
  subject = Subject.block(placed.id)
  if cut_word_in(page, placed) is some(word) {
    found.push(Finding { subject, problem: :word_cut(word) })
  }

  if placed.content is :words(_) and not is_ever_fully_visible(page, placed) {
    found.push(Finding { subject, problem: :unreadable(obstacle_to(page, placed)) })
  }

  whole_page = Range { start: 0, end: page.max_scroll }
  if placed.content is :picture(_) and not is_in_sight_during(page, placed, whole_page) {
    found.push(Finding { subject, problem: :never_seen })
  }

  if placed.slot.pin_distance > 0 and placed.slot.pin_end() > page.max_scroll {
    found.push(Finding { subject, problem: :stuck(placed.slot.pin_end() - page.max_scroll) })
  }

  found + placed.effects.filter_map(timed => inspect_effect(page, placed, timed))
}

fn cut_word_in(page: Layout, placed: Placed) -> Text? {
  :words(words) = placed.content else return none
  first_cut_word(words.text, words.style, page.screen)
}

fn inspect_effect(page: Layout, placed: Placed, timed: Timed) -> Finding? {
  problem: Problem = if timed.range.end > page.max_scroll {
    :unfinished(timed.range.end - page.max_scroll)
  } else if timed.range.length() == 0 {
    :instant
  } else if timed.range.end <= 0 {
    :already_over
  } else if placed.content is not :space(_) and not is_in_sight_during(page, placed, timed.range) {
    :plays_unseen
  } else {
    return none
  }

  Finding { subject: :effect(timed.effect.id), problem }
}

fn obstacle_to(page: Layout, placed: Placed) -> Obstacle {
  claim (result == :overlapped) == not is_never_shown_whole(page, placed)

  if is_ever_shown_whole(page, placed) { return :overlapped }

  excess = placed.extent.height - page.screen.height
  if excess > 0 { return :too_tall(excess) }

  var obstacle = Obstacle.cut_off
  within = widest_passage(page, placed)
  for scroll in within.start..=within.end {
    seen = placed.appearance(page.screen, scroll)
    if not is_on_screen(page, placed, seen) { continue }
    if seen.opacity == whole and seen.cover == 0 { return :covered }
    obstacle = :faded
  }

  obstacle
}
