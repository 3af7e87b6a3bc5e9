// Findings as a designer reads them: gathered by what they're about, and put into words.
import ./findings { Outcome, Problem, Subject }
import ./screens { Device }
import ./story { Story }

pub data Report { key subject: Subject, title: Text, lines: List<(Device, Problem)> }

// The reports are in the story's order.
pub fn reports_on(story: Story, outcomes: [Outcome]) -> List<Report> {
  var all = List<Report>()
  for block in story.blocks {
    title = block.content.title()
    for effect in block.effects {
      all.push(report_on(:effect(effect.id), "{effect.title()} · {title}", outcomes))
    }

    all.push(report_on(:block(block.id), title, outcomes))
  }

  all.filter(report => not report.lines.is_empty())
}

fn report_on(subject: Subject, title: Str, outcomes: [Outcome]) -> Report {
  Report { subject, title, lines: problems_of(subject, outcomes) }
}

pub fn problems_of(subject: Subject, outcomes: [Outcome]) -> List<(Device, Problem)> {
  var lines = List<(Device, Problem)>()
  for outcome in outcomes {
    for finding in outcome.findings {
      if finding.subject == subject { lines.push((outcome.device, finding.problem)) }
    }
  }

  lines
}

pub fn describe(problem: Problem) -> Text {
  match problem {
    :unfinished(excess) => "Can't finish: it ends {excess.with_commas()} px past the bottom."
    :already_over => "Never plays: it's over when the page opens."
    :instant => "Jumps: its end doesn't come after its start."
    :stuck(excess) => "Stays pinned: the pin ends {excess.with_commas()} px past the bottom."
    :unreadable(:too_tall(excess)) =>
      "Never fully visible: it's {excess.with_commas()} px taller than the screen."
    :unreadable(:faded) => "Never fully visible: it's faded or wiped whenever it's all on screen."
    :unreadable(:cut_off) => "Never fully visible: part of it is always off screen."
  }
}
