// A story as it turns out on the phone, the tablet and the desktop.
import ./checks { Check, check_at }
import ./findings { inspect, is_part_of }
import ./layout { Layout, lay_out }
import ./marks { left_to_mend, left_to_note }
import ./screens { Device }
import ./story { Story }

pub data Preview { key device: Device, layout: Layout, check: Check<Device> }

// The previews are in the order of `Device.all`.
pub fn previews_of(story: Story) -> List<Preview> {
  claim result.map(preview => preview.device) == Device.all
  claim every preview in result {
    preview.layout == lay_out(story.blocks, story.screens.of(preview.device))
      and preview.check.place == preview.device
      and preview.check.to_mend == left_to_mend(story, inspect(preview.layout))
      and preview.check.notes == left_to_note(story, inspect(preview.layout))
  }

  claim every preview in result {
    every finding in preview.check.to_mend { is_part_of(story, finding.subject) }
  }

  Device.all.map(device => {
    (page, check) = check_at(story, device, story.screens.of(device))
    Preview { device, layout: page, check }
  })
}
