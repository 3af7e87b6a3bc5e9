// Findings as a designer reads them: gathered by what they're about, and put into words.
import ./findings { Finding, Outcome, Problem, Subject, is_part_of, try_everywhere }
import ./screens { Device }
import ./story { Block, Story }

pub data Report { key subject: Subject, title: Text, lines: List<(Device, Problem)> }

// The reports are in the story's order.
pub fn reports_on(story: Story, outcomes: [Outcome]) -> List<Report> {
  claim every outcome in outcomes {
    every finding in outcome.findings {
      if is_part_of(story, finding.subject) { is_listed(result, outcome.device, finding) }
    }
  }

  // Nothing is listed that wasn't found, and no report is empty.
  claim every report in result {
    not report.lines.is_empty()
      and every line in report.lines { was_found(outcomes, report.subject, line) }
  }

  all = story.blocks.flat_map(block => reports_on_block(block, outcomes))
  prove every subject: Subject {
    if is_part_of(story, subject) {
      any report in all { report.subject == subject and is_faithful(report, outcomes) }
    }
  }

  all.filter(report => not report.lines.is_empty())
}

fn reports_on_block(block: Block, outcomes: [Outcome]) -> List<Report> {
  claim every report in result { is_faithful(report, outcomes) }
  claim result.size == block.effects.size + 1
  claim every i, effect in block.effects { result[i].subject == :effect(effect.id) }
  claim result[block.effects.size].subject == :block(block.id)

  title = block.content.title()
  block.effects.map(effect => report_on(:effect(effect.id), "{effect.title()} · {title}", outcomes))
    + [report_on(:block(block.id), title, outcomes)]
}

// Whatever is found on any screen reaches the list, under that screen's name.
pub proof fn every_finding_is_listed(story: Story) {
  claim if try_everywhere(story) returns outcomes {
    if reports_on(story, outcomes) returns reports {
      every outcome in outcomes {
        every finding in outcome.findings { is_listed(reports, outcome.device, finding) }
      }
    }
  }
}

spec fn is_listed(reports: [Report], device: Device, finding: Finding) -> Bool {
  any report in reports {
    report.subject == finding.subject and report.lines.has((device, finding.problem))
  }
}

spec fn was_found(outcomes: [Outcome], subject: Subject, line: (Device, Problem)) -> Bool {
  any outcome in outcomes {
    outcome.device == line.0 and any finding in outcome.findings {
      finding.subject == subject and finding.problem == line.1
    }
  }
}

// The report has all that was found about its subject, and nothing else.
spec fn is_faithful(report: Report, outcomes: [Outcome]) -> Bool {
  (every line in report.lines { was_found(outcomes, report.subject, line) })
    and every outcome in outcomes {
      every finding in outcome.findings {
        if finding.subject == report.subject { report.lines.has((outcome.device, finding.problem)) }
      }
    }
}

fn report_on(subject: Subject, title: Str, outcomes: [Outcome]) -> Report {
  claim result.subject == subject and is_faithful(result, outcomes)

  Report { subject, title, lines: problems_of(subject, outcomes) }
}

pub fn problems_of(subject: Subject, outcomes: [Outcome]) -> List<(Device, Problem)> {
  claim every outcome in outcomes {
    every finding in outcome.findings {
      if finding.subject == subject { result.has((outcome.device, finding.problem)) }
    }
  }

  claim every line in result { was_found(outcomes, subject, line) }
  claim result.size == outcomes.sum(outcome => outcome.findings.count(it => it.subject == subject))

  var lines = List<(Device, Problem)>()
  for outcome in outcomes {
    for finding in outcome.findings {
      if finding.subject == subject { lines.push((outcome.device, finding.problem)) }
    }
  }

  lines
}

pub fn describe(problem: Problem) -> Text {
  match problem {
    :unfinished(excess) => "Can't finish: it ends {excess.with_commas()} px past the bottom."
    :already_over => "Never plays: it's over when the page opens."
    :instant => "Jumps: its end doesn't come after its start."
    :plays_unseen => "Plays unseen: its block is out of sight the whole time."
    :stuck(excess) => "Stays pinned: the pin ends {excess.with_commas()} px past the bottom."
    :unreadable(:too_tall(excess)) =>
      "Never fully visible: it's {excess.with_commas()} px taller than the screen."
    :unreadable(:faded) => "Never fully visible: it's faded or wiped whenever it's all on screen."
    :unreadable(:cut_off) => "Never fully visible: part of it is always off screen."
    :unreadable(:covered) => "Never fully visible: a picture is drawn over it."
    :unreadable(:overlapped) => "Never fully visible: it overlaps other text."
    :never_seen => "Never seen: it's always hidden or off screen."
  }
}
