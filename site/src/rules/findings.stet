// Finds what goes wrong on one page, whatever is marked as intended.
import ./anchors { Range }
import ./areas { is_on_screen }
import ./layout { Layout, Placed, Timed }
import ./look { whole }
import ./passages { widest_passage }
import ./sight { is_in_sight_during, is_out_of_sight }
import ./story { Story }
import ./typeset { first_cut_word }
import ./visibility {
  is_ever_fully_visible, is_ever_shown_whole, is_never_fully_visible, is_never_shown_whole,
}

pub type Subject = block(id: Int) | effect(id: Int)

pub fn Subject.id(self) -> Int {
  match self {
    :block(id) | :effect(id) => id
  }
}

pub spec fn is_part_of(story: Story, subject: Subject) -> Bool {
  any block in story.blocks {
    subject == :block(block.id) or any effect in block.effects { subject == :effect(effect.id) }
  }
}

pub type Problem =
  | unfinished(excess: Int)  // An effect ends this far beyond the bottom.
  | already_over             // An effect has ended when the page opens.
  | instant                  // An effect has no distance to play in.
  | plays_unseen             // An effect's block is out of sight while it plays.
  | stuck(excess: Int)       // A pin ends this far beyond the bottom.
  | unreadable(Obstacle)     // Text is never fully visible.
  | word_cut(word: Text)     // This is the first word of a text that's too long for a line.
  | never_seen               // A picture is never in sight.

pub type Obstacle = too_tall(excess: Int) | faded | cut_off | covered | overlapped

pub data Finding { subject: Subject, problem: Problem }

pub fn is_troubled(subject: Subject, findings: [Finding]) -> Bool {
  findings.any(finding => finding.subject == subject)
}

pub fn inspect(page: Layout) -> List<Finding> {
  // Every effect whose end lies beyond the bottom is reported.
  claim every placed in page.blocks {
    every timed in placed.effects {
      if timed.range.end > page.max_scroll {
        any finding in result { reports_overrun(finding, timed, page) }
      }
    }
  }

  // All text can be read somewhere, unless it's reported.
  claim every placed in page.blocks {
    if is_lost_text(page, placed) {
      any finding in result { reports_lost_text(finding, placed, page) }
    }
  }

  // Neither kind of report is ever a false alarm.
  claim every finding in result {
    if finding.problem is :unfinished(_) {
      any placed in page.blocks {
        any timed in placed.effects { reports_overrun(finding, timed, page) }
      }
    }
  }

  claim every finding in result {
    if finding.problem is :unreadable(_) {
      any placed in page.blocks {
        reports_lost_text(finding, placed, page) and is_lost_text(page, placed)
      }
    }
  }

  // Every pin that outlasts the page is reported, and every effect that doesn't play.
  claim every placed in page.blocks {
    if is_stuck(page, placed) {
      any finding in result { reports_stuck(finding, placed, page) }
    }
  }

  claim every placed in page.blocks {
    every timed in placed.effects {
      if not plays(page, timed) {
        any finding in result { finding.subject == :effect(timed.effect.id) }
      }
    }
  }

  // So is every effect that plays out of sight, and every picture that's never in sight.
  claim every placed in page.blocks {
    every timed in placed.effects {
      if plays_unseen(page, placed, timed) {
        result.has(Finding { subject: :effect(timed.effect.id), problem: :plays_unseen })
      }
    }
  }

  claim every placed in page.blocks {
    if is_lost_picture(page, placed) {
      result.has(Finding { subject: :block(placed.id), problem: :never_seen })
    }
  }

  // Each text's first cut word is reported, whatever else is.
  claim every placed in page.blocks {
    if cut_word_in(page, placed) is some(word) {
      result.has(Finding { subject: :block(placed.id), problem: :word_cut(word) })
    }
  }

  // Every finding is about something on the page that doesn't work.
  claim every finding in result {
    any placed in page.blocks { is_warranted(finding, placed, page) }
  }

  page.blocks.flat_map(placed => inspect_block(page, placed))
}

pub spec fn reports_overrun(finding: Finding, timed: Timed, page: Layout) -> Bool {
  finding.subject == :effect(timed.effect.id)
    and finding.problem is :unfinished(excess)
    and excess > 0
    and excess == timed.range.end - page.max_scroll
}

// Other text gets the blame exactly when this text could be read without it.
spec fn reports_lost_text(finding: Finding, placed: Placed, page: Layout) -> Bool {
  finding.subject == :block(placed.id)
    and finding.problem is :unreadable(obstacle)
    and (obstacle == :overlapped) == not is_never_shown_whole(page, placed)
}

spec fn is_stuck(page: Layout, placed: Placed) -> Bool {
  placed.slot.pin_distance > 0
    and placed.slot.pin_start + placed.slot.pin_distance > page.max_scroll
}

spec fn reports_stuck(finding: Finding, placed: Placed, page: Layout) -> Bool {
  finding.subject == :block(placed.id)
    and finding.problem is :stuck(excess)
    and page.max_scroll + excess == placed.slot.pin_start + placed.slot.pin_distance
}

// The effect moves as a reader scrolls down, and ends by the bottom.
spec fn plays(page: Layout, timed: Timed) -> Bool {
  max(timed.range.start, 0) < timed.range.end <= page.max_scroll
}

// Empty space has nothing to show, so nobody misses its effects.
spec fn plays_unseen(page: Layout, placed: Placed, timed: Timed) -> Bool {
  plays(page, timed)
    and placed.content is not :space(_)
    and is_out_of_sight(page, placed, timed.range.start, timed.range.end)
}

spec fn is_lost_picture(page: Layout, placed: Placed) -> Bool {
  placed.content is :picture(_) and is_out_of_sight(page, placed, 0, page.max_scroll)
}

spec fn is_warranted(finding: Finding, placed: Placed, page: Layout) -> Bool {
  match finding.problem {
    :stuck(_) => finding.subject == :block(placed.id) and is_stuck(page, placed)
    :unreadable(_) => finding.subject == :block(placed.id)
    :word_cut(word) => finding.subject == :block(placed.id) and cut_word_in(page, placed) == word
    :never_seen => finding.subject == :block(placed.id) and is_lost_picture(page, placed)
    :plays_unseen => any timed in placed.effects {
      finding.subject == :effect(timed.effect.id) and plays_unseen(page, placed, timed)
    }
    :unfinished(_) | :already_over | :instant => any timed in placed.effects {
      finding.subject == :effect(timed.effect.id) and not plays(page, timed)
    }
  }
}

pub spec fn is_lost_text(page: Layout, placed: Placed) -> Bool {
  placed.content is :words(_) and is_never_fully_visible(page, placed)
}

// If nothing is found, a reader who scrolls to the bottom leaves no effect half done.
pub proof fn a_clean_page_finishes(page: Layout) {
  require inspect(page).is_empty()
  claim every placed in page.blocks {
    every timed in placed.effects {
      timed.look_at(page.max_scroll) == timed.effect.track.last_pose().look()
    }
  }
}

// Its claims repeat some of those of `inspect` for one block, which makes those quick to prove.
fn inspect_block(page: Layout, placed: Placed) -> List<Finding> {
  proved require page.blocks.has(placed)
  claim every timed in placed.effects {
    if timed.range.end > page.max_scroll {
      any finding in result { reports_overrun(finding, timed, page) }
    }
  }

  claim every timed in placed.effects {
    if not plays(page, timed) {
      any finding in result { finding.subject == :effect(timed.effect.id) }
    }
  }

  claim every timed in placed.effects {
    if plays_unseen(page, placed, timed) {
      result.has(Finding { subject: :effect(timed.effect.id), problem: :plays_unseen })
    }
  }

  claim every finding in result { is_warranted(finding, placed, page) }
  claim every finding in result {
    if finding.problem is :unfinished(_) {
      any timed in placed.effects { reports_overrun(finding, timed, page) }
    }
  }

  var found = List<Finding>()
  subject = Subject.block(placed.id)
  if cut_word_in(page, placed) is some(word) {
    found.push(Finding { subject, problem: :word_cut(word) })
  }

  if placed.content is :words(_) and not is_ever_fully_visible(page, placed) {
    found.push(Finding { subject, problem: :unreadable(obstacle_to(page, placed)) })
  }

  whole_page = Range { start: 0, end: page.max_scroll }
  if placed.content is :picture(_) and not is_in_sight_during(page, placed, whole_page) {
    found.push(Finding { subject, problem: :never_seen })
  }

  if placed.slot.pin_distance > 0 and placed.slot.pin_end() > page.max_scroll {
    found.push(Finding { subject, problem: :stuck(placed.slot.pin_end() - page.max_scroll) })
  }

  found + placed.effects.filter_map(timed => inspect_effect(page, placed, timed))
}

pub fn cut_word_in(page: Layout, placed: Placed) -> Text? {
  :words(words) = placed.content else return none
  first_cut_word(words.text, words.style, page.screen)
}

fn inspect_effect(page: Layout, placed: Placed, timed: Timed) -> Finding? {
  proved require page.blocks.has(placed)
  claim (result is none) == (plays(page, timed) and not plays_unseen(page, placed, timed))
  claim if result is some(finding) {
    finding.subject == :effect(timed.effect.id)
      and finding.problem is :unfinished(_) | :instant | :already_over | :plays_unseen
      and (finding.problem is :plays_unseen) == plays(page, timed)
      and (finding.problem is :unfinished(_)) == (timed.range.end > page.max_scroll)
      and if finding.problem is :unfinished(_) { reports_overrun(finding, timed, page) }
  }

  problem: Problem = if timed.range.end > page.max_scroll {
    :unfinished(timed.range.end - page.max_scroll)
  } else if timed.range.length() == 0 {
    :instant
  } else if timed.range.end <= 0 {
    :already_over
  } else if placed.content is not :space(_) and not is_in_sight_during(page, placed, timed.range) {
    :plays_unseen
  } else {
    return none
  }

  Finding { subject: :effect(timed.effect.id), problem }
}

fn obstacle_to(page: Layout, placed: Placed) -> Obstacle {
  claim (result == :overlapped) == not is_never_shown_whole(page, placed)

  if is_ever_shown_whole(page, placed) { return :overlapped }

  excess = placed.extent.height - page.screen.height
  if excess > 0 { return :too_tall(excess) }

  var obstacle = Obstacle.cut_off
  within = widest_passage(page, placed)
  for scroll in within.start..=within.end {
    seen = placed.appearance(page.screen, scroll)
    if not is_on_screen(page, placed, seen) { continue }
    if seen.opacity == whole and seen.cover == 0 { return :covered }
    obstacle = :faded
  }

  obstacle
}
