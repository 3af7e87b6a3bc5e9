// A story as it turns out on the phone, the tablet and the desktop.
import ./findings { Finding, Subject, inspect, is_part_of }
import ./layout { Layout, lay_out }
import ./marks { left_to_mend, left_to_note }
import ./screens { Device }
import ./story { Story }

// A story as it turns out on one device. The findings are those that are left to mend, and the
// notes are those that are set aside but still reported.
pub data Preview {
  key device: Device,
  layout: Layout,
  findings: List<Finding>,
  notes: List<Finding>,
}

pub fn Preview.is_troubled(self, subject: Subject) -> Bool {
  @findings.any(finding => finding.subject == subject)
}

// The previews are in the order of `Device.all`.
pub fn previews_of(story: Story) -> List<Preview> {
  claim result.map(preview => preview.device) == Device.all
  claim every preview in result {
    preview.layout == lay_out(story.blocks, story.screens.of(preview.device))
      and preview.findings == left_to_mend(story, inspect(preview.layout))
      and preview.notes == left_to_note(story, inspect(preview.layout))
  }

  claim every preview in result {
    every finding in preview.findings { is_part_of(story, finding.subject) }
  }

  Device.all.map(device => preview_on(story, device))
}

fn preview_on(story: Story, device: Device) -> Preview {
  claim every finding in result.findings { is_part_of(story, finding.subject) }

  page = lay_out(story.blocks, story.screens.of(device))
  found = inspect(page)
  prove every finding in found { is_part_of(story, finding.subject) }

  Preview {
    device,
    findings: left_to_mend(story, found),
    notes: left_to_note(story, found),
    layout: page,
  }
}
