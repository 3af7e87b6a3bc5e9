// What marking a block "As intended" does to the findings.
import ./findings { Finding, Subject, cut_word_in, inspect, is_lost_text, reports_overrun }
import ./layout { Layout, differ_only_in_marks, lay_out, marks_change_no_layout }
import ./screens { Screen }
import ./story { Block, Story }

// The subject is a block that's marked as intended, or one of its effects.
pub spec fn is_set_aside(story: Story, subject: Subject) -> Bool {
  opaque

  any block in story.blocks {
    block.is_intended
      and (subject == :block(block.id)
        or any effect in block.effects { subject == :effect(effect.id) })
  }
}

// Marks only come in once a whole page has been inspected, so a marked block still troubles others.
pub fn left_to_mend(story: Story, found: [Finding]) -> List<Finding> {
  claim result == found.filter(finding => not is_set_aside(story, finding.subject))
  claim every finding: Finding {
    result.has(finding) == (found.has(finding) and not is_set_aside(story, finding.subject))
  }

  claim if every block in story.blocks { not block.is_intended } { result == found }

  found.filter(finding => not is_marked(story, finding.subject))
}

// An effect that ends beyond the bottom is always reported. In a marked block, that's as a note.
pub fn left_to_note(story: Story, found: [Finding]) -> List<Finding> {
  claim every finding: Finding {
    result.has(finding)
      == (found.has(finding)
        and finding.problem is :unfinished(_)
        and is_set_aside(story, finding.subject))
  }

  found.filter(finding => finding.problem is :unfinished(_) and is_marked(story, finding.subject))
}

fn is_marked(story: Story, subject: Subject) -> Bool {
  claim result == is_set_aside(story, subject)

  story.blocks.any(block => block.is_intended and includes(block, subject))
}

fn includes(block: Block, subject: Subject) -> Bool {
  match subject {
    :block(id) => block.id == id
    :effect(id) => block.effects.any(effect => effect.id == id)
  }
}

// Marks hide nothing about the other blocks, and add nothing. So a block whose mark has come off
// has just the problems that it would have in a story with no marks.
pub proof fn marks_leave_other_blocks_alone(
  one: Story,
  other: Story,
  size: Screen,
  finding: Finding,
) {
  require differ_only_in_marks(one.blocks, other.blocks)
  require lay_out(one.blocks, size) returns _ and lay_out(other.blocks, size) returns _
  require not is_set_aside(one, finding.subject) and not is_set_aside(other, finding.subject)
  claim left_to_mend(one, inspect(lay_out(one.blocks, size))).has(finding)
    == left_to_mend(other, inspect(lay_out(other.blocks, size))).has(finding)

  marks_change_no_layout(one.blocks, other.blocks, size)
}

// No mark keeps an effect that ends beyond the bottom from being reported.
pub proof fn an_overrun_is_always_reported(story: Story, page: Layout) {
  claim every placed in page.blocks {
    every timed in placed.effects {
      if timed.range.end > page.max_scroll {
        (any finding in left_to_mend(story, inspect(page)) {
          reports_overrun(finding, timed, page)
        }) or any note in left_to_note(story, inspect(page)) { reports_overrun(note, timed, page) }
      }
    }
  }
}

// Where nothing is left to mend, a reader only loses text or the end of an effect, or meets a cut
// word, in a marked block.
pub proof fn only_marked_blocks_go_wrong_unreported(story: Story, page: Layout) {
  require left_to_mend(story, inspect(page)).is_empty()
  claim every placed in page.blocks {
    if is_lost_text(page, placed) or cut_word_in(page, placed) is not none {
      is_set_aside(story, :block(placed.id))
    }
  }

  claim every placed in page.blocks {
    every timed in placed.effects {
      is_set_aside(story, :effect(timed.effect.id))
        or timed.look_at(page.max_scroll) == timed.effect.track.last_pose().look()
    }
  }
}
