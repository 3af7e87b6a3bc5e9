// Findings as a designer reads them: gathered by what they're about, and put into words.
import ./checks { Check, check_other_sizes, is_previewed }
import ./faults { is_fault }
import ./findings { Finding, Problem, Subject, inspect, is_part_of }
import ./layout { lay_out }
import ./marks { is_set_aside }
import ./previews { previews_of }
import ./screens { Screen }
import ./story { Block, Story }

pub data Report<Place> { key subject: Subject, title: Text, lines: List<(Place, Problem)> }

pub fn Report.offers_fix<Place>(self) -> Bool { @lines.any(line => is_fault(line.1)) }

// The reports are in the story's order.
pub fn reports_on<Place: Equal + Copy>(
  story: Story,
  checks: [Check<Place>],
) -> List<Report<Place>> {
  claim every check in checks {
    every finding in check.to_mend {
      if is_part_of(story, finding.subject) { is_listed(result, check.place, finding) }
    }
  }

  // Nothing is listed that wasn't found, and no report is empty.
  claim every report in result {
    not report.lines.is_empty()
      and every line in report.lines { was_found(checks, report.subject, line) }
  }

  all = story.blocks.flat_map(block => reports_on_block(block, checks))
  prove every subject: Subject {
    if is_part_of(story, subject) {
      any report in all { report.subject == subject and is_faithful(report, checks) }
    }
  }

  all.filter(report => not report.lines.is_empty())
}

fn reports_on_block<Place: Equal + Copy>(
  block: Block,
  checks: [Check<Place>],
) -> List<Report<Place>> {
  claim every report in result { is_faithful(report, checks) }
  claim result.size == block.effects.size + 1
  claim every i, effect in block.effects { result[i].subject == :effect(effect.id) }
  claim result[block.effects.size].subject == :block(block.id)

  title = block.content.title()
  block.effects.map(effect => report_on(:effect(effect.id), "{effect.title()} · {title}", checks))
    + [report_on(:block(block.id), title, checks)]
}

// Whatever is found on any preview reaches the list, under that preview's name.
pub proof fn every_finding_is_listed(story: Story) {
  claim if previews_of(story) returns previews {
    if reports_on(story, previews.map(preview => preview.check)) returns reports {
      every preview in previews {
        every finding in preview.check.to_mend { is_listed(reports, preview.device, finding) }
      }
    }
  }
}

// A problem is listed under another size exactly when that's on the story's list, no preview has
// it, the problem happens there, and its block isn't marked as intended.
pub proof fn other_sizes_are_listed_exactly(story: Story, size: Screen, finding: Finding) {
  claim if check_other_sizes(story) returns checks {
    if reports_on(story, checks) returns reports {
      is_listed(reports, size, finding)
        == (story.sizes.has(size)
          and not is_previewed(story, size)
          and inspect(lay_out(story.blocks, size)).has(finding)
          and not is_set_aside(story, finding.subject))
    }
  }

  prove if check_other_sizes(story) returns checks {
    every check in checks {
      check.to_mend.has(finding)
        == (inspect(lay_out(story.blocks, check.place)).has(finding)
          and not is_set_aside(story, finding.subject))
    }
  }

  prove if check_other_sizes(story) returns checks {
    (any check in checks { check.place == size })
      == (story.sizes.has(size) and not is_previewed(story, size))
  }
}

spec fn is_listed<Place: Equal + Copy>(
  reports: [Report<Place>],
  place: Place,
  finding: Finding,
) -> Bool {
  any report in reports {
    report.subject == finding.subject and report.lines.has((place, finding.problem))
  }
}

spec fn was_found<Place: Equal + Copy>(
  checks: [Check<Place>],
  subject: Subject,
  line: (Place, Problem),
) -> Bool {
  any check in checks {
    check.place == line.0
      and any finding in check.to_mend { finding.subject == subject and finding.problem == line.1 }
  }
}

// The report has all that was found about its subject, and nothing else.
spec fn is_faithful<Place: Equal + Copy>(report: Report<Place>, checks: [Check<Place>]) -> Bool {
  (every line in report.lines { was_found(checks, report.subject, line) })
    and every check in checks {
      every finding in check.to_mend {
        if finding.subject == report.subject { report.lines.has((check.place, finding.problem)) }
      }
    }
}

fn report_on<Place: Equal + Copy>(
  subject: Subject,
  title: Str,
  checks: [Check<Place>],
) -> Report<Place> {
  claim result.subject == subject and is_faithful(result, checks)

  Report { subject, title, lines: problems_of(subject, checks) }
}

pub fn problems_of<Place: Equal + Copy>(
  subject: Subject,
  checks: [Check<Place>],
) -> List<(Place, Problem)> {
  claim every check in checks {
    every finding in check.to_mend {
      if finding.subject == subject { result.has((check.place, finding.problem)) }
    }
  }

  claim every line in result { was_found(checks, subject, line) }
  claim result.size == checks.sum(check => check.to_mend.count(it => it.subject == subject))

  var lines = List<(Place, Problem)>()
  for check in checks {
    for finding in check.to_mend {
      if finding.subject == subject { lines.push((check.place, finding.problem)) }
    }
  }

  lines
}

// Where a marked block's effect ends beyond the bottom, and by how much.
pub fn overruns_of<Place: Equal + Copy>(effect: Int, checks: [Check<Place>]) -> List<(Place, Int)> {
  claim every place: Place {
    every excess: Int {
      result.has((place, excess)) == any check in checks {
        check.place == place
          and check.notes.has(Finding { subject: :effect(effect), problem: :unfinished(excess) })
      }
    }
  }

  checks.flat_map(check => check.notes.filter_map(note => {
    :unfinished(excess) = note.problem else return none
    if note.subject == :effect(effect) { (check.place, excess) } else { none }
  }))
}

pub fn describe(problem: Problem) -> Text {
  sentence_for(problem, excess_of(problem).map(excess => "{excess.with_commas()} px ") else "")
}

// A problem in two parts, for listing many sizes at once: what's wrong, and by how much if that
// depends on the size.
pub fn summarize(problem: Problem) -> (Text, Text?) {
  (sentence_for(problem, ""), excess_of(problem).map(in_pixels))
}

fn excess_of(problem: Problem) -> Int? {
  match problem {
    :unfinished(excess) | :stuck(excess) | :unreadable(:too_tall(excess)) => excess
    else => none
  }
}

// `amount` is empty, or else ends with a space.
fn sentence_for(problem: Problem, amount: Str) -> Text {
  match problem {
    :unfinished(_) => "Can't finish: it ends {amount}past the bottom."
    :already_over => "Never plays: it's over when the page opens."
    :instant => "Jumps: its end doesn't come after its start."
    :plays_unseen => "Plays unseen: its block is out of sight the whole time."
    :stuck(_) => "Stays pinned: the pin ends {amount}past the bottom."
    :unreadable(:too_tall(_)) => "Never fully visible: it's {amount}taller than the screen."
    :unreadable(:faded) => "Never fully visible: it's faded or wiped whenever it's all on screen."
    :unreadable(:cut_off) => "Never fully visible: part of it is always off screen."
    :unreadable(:covered) => "Never fully visible: a picture is drawn over it."
    :unreadable(:overlapped) => "Never fully visible: it overlaps other text."
    :word_cut(word) => "Word is cut: “{word}” doesn't fit on a line."
    :never_seen => "Never seen: it's always hidden or off screen."
  }
}

pub fn in_pixels(excess: Int) -> Text { "by {excess.with_commas()} px" }
