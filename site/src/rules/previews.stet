// A story as it turns out on the phone, the tablet and the desktop.
import ./findings { Finding, Subject, inspect, is_part_of }
import ./layout { Layout, lay_out }
import ./marks { left_to_mend, left_to_note }
import ./screens { Device }
import ./story { Story }

// A story as it turns out on one device. The findings are those that are left to mend, and the
// notes are those that are set aside but still reported.
pub data Outcome {
  key device: Device,
  layout: Layout,
  findings: List<Finding>,
  notes: List<Finding>,
}

pub fn Outcome.is_troubled(self, subject: Subject) -> Bool {
  @findings.any(finding => finding.subject == subject)
}

// The outcomes are in the order of `Device.all`.
pub fn try_everywhere(story: Story) -> List<Outcome> {
  claim result.map(outcome => outcome.device) == Device.all
  claim every outcome in result {
    outcome.layout == lay_out(story.blocks, story.screens.of(outcome.device))
      and outcome.findings == left_to_mend(story, inspect(outcome.layout))
      and outcome.notes == left_to_note(story, inspect(outcome.layout))
  }

  claim every outcome in result {
    every finding in outcome.findings { is_part_of(story, finding.subject) }
  }

  Device.all.map(device => try_on(story, device))
}

fn try_on(story: Story, device: Device) -> Outcome {
  claim every finding in result.findings { is_part_of(story, finding.subject) }

  page = lay_out(story.blocks, story.screens.of(device))
  found = inspect(page)
  prove every finding in found { is_part_of(story, finding.subject) }

  Outcome {
    device,
    findings: left_to_mend(story, found),
    notes: left_to_note(story, found),
    layout: page,
  }
}
