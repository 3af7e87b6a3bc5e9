// What's found on one screen, and the sizes that a story is checked at.
import ./faults { faults_among }
import ./findings { Finding, inspect, is_part_of }
import ./layout { Layout, lay_out }
import ./marks { left_to_mend, left_to_note }
import ./screens { Device, Screen, Screens }
import ./story { Story }

// What's found in one place, which is either a preview's device or a size. It has no layout, since
// a worker sends back the checks of other sizes, and their layouts may be large.
pub data Check<Place> {
  place: Place,
  to_mend: List<Finding>,  // The problems of blocks that aren't marked as intended.
  notes: List<Finding>,    // The marked blocks' effects that end beyond the bottom.
  faults: List<Finding>,   // What Fix goes by. It spares a marked block like any other.
}

// The previews, the other sizes and Fix all find out about a screen from this.
pub fn check_at<Place>(story: Story, take place: Place, size: Screen) -> (Layout, Check<Place>) {
  claim result.0 == lay_out(story.blocks, size) and identical(result.1.place, place)
  claim result.1.to_mend == left_to_mend(story, inspect(result.0))
    and result.1.notes == left_to_note(story, inspect(result.0))
    and result.1.faults == faults_among(inspect(result.0))
  claim every finding in result.1.to_mend { is_part_of(story, finding.subject) }

  page = lay_out(story.blocks, size)
  found = inspect(page)
  prove every finding in found { is_part_of(story, finding.subject) }

  (to_mend, notes) = (left_to_mend(story, found), left_to_note(story, found))
  (page, Check { place, to_mend, notes, faults: faults_among(found) })
}

pub spec fn is_previewed(story: Story, size: Screen) -> Bool {
  size == story.screens.phone or size == story.screens.tablet or size == story.screens.desktop
}

pub spec fn is_checked(story: Story, size: Screen) -> Bool {
  is_previewed(story, size) or story.sizes.has(size)
}

pub fn preview_sizes(story: Story) -> List<Screen> {
  claim every size: Screen { result.has(size) == is_previewed(story, size) }

  [story.screens.phone, story.screens.tablet, story.screens.desktop]
}

pub fn other_sizes(story: Story) -> List<Screen> {
  claim every size: Screen {
    result.has(size) == (story.sizes.has(size) and not is_previewed(story, size))
  }

  previewed = preview_sizes(story)
  story.sizes.filter(size => not previewed.has(size))
}

pub fn check_other_sizes(story: Story) -> List<Check<Screen>> {
  claim result.map(check => check.place) == other_sizes(story)
  claim every check in result {
    check.to_mend == left_to_mend(story, inspect(lay_out(story.blocks, check.place)))
      and check.notes == left_to_note(story, inspect(lay_out(story.blocks, check.place)))
  }

  claim every check in result {
    every finding in check.to_mend { is_part_of(story, finding.subject) }
  }

  other_sizes(story).map(size => check_at(story, size, size).1)
}

// What was found on a story's other sizes. It takes a while, so the story may have changed since.
pub type Survey { story: Story, checks: List<Check<Screen>> }
  claim check_other_sizes(@story) returns _ and @checks == check_other_sizes(@story)

pub fn Survey.of(story: Story) -> Survey { Survey { story, checks: check_other_sizes(story) } }

// An outdated answer is never given.
pub fn Survey.answer_for(self, story: Story) -> List<Check<Screen>>? {
  claim (result is none) == (story != @story)
  claim if result is some(checks) { checks == check_other_sizes(story) }

  if story == @story { @checks } else { none }
}

// The preview that takes a size when one of its problems is picked.
pub fn nearest_preview(screens: Screens, size: Screen) -> Device {
  claim every device: Device {
    own = (screens.of(result).width - size.width).abs()
    other = (screens.of(device).width - size.width).abs()
    own < other or (own == other and Int(result) <= Int(device))
  }

  Device.all.min_by(device => (screens.of(device).width - size.width).abs())
    else panic("there are three previews")
}
