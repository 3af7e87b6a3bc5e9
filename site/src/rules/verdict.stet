// Whether a story works, going by its previews and its other sizes together.
import ./checks { Check }
import ./reports { in_pixels, overruns_of }
import ./screens { Device, Screen }
import ./story { Story }

// `on_others` is none until the other sizes have been checked.
pub data Verdict { on_previews: List<Check<Device>>, on_others: List<Check<Screen>>? }

pub type Standing = fails_on_previews | checking | fails_elsewhere | works

pub fn Verdict.standing(self) -> Standing {
  // A story is said to work exactly when every size has been checked, and none has a problem.
  claim (result == :works)
    == ((every check in @on_previews { check.to_mend.is_empty() })
      and @on_others is some(checks)
      and every check in checks { check.to_mend.is_empty() })

  if @preview_count() > 0 { return :fails_on_previews }

  match @other_count() {
    none => :checking
    some(0) => :works
    some(_) => :fails_elsewhere
  }
}

pub fn Verdict.preview_count(self) -> Int { count_problems(@on_previews) }

pub fn Verdict.other_count(self) -> Int? { count_problems(try @on_others) }

pub fn Verdict.total_count(self) -> Int? { @preview_count() + try @other_count() }

fn count_problems<Place>(checks: [Check<Place>]) -> Int { checks.sum(check => check.to_mend.size) }

// What's said of a story that works. A marked block may have text that can't be read, or an effect
// that can't finish.
pub fn Verdict.assurance(self, story: Story) -> Text {
  marked = story.blocks.count(block => block.is_intended)
  if marked == 0 {
    return "Every effect finishes, and all of the text can be read."
  }

  marks = "{marked.with_noun("block is", "blocks are")} marked as intended."
  all_finish = has_no_notes(@on_previews) and @on_others is some(checks) and has_no_notes(checks)
  if all_finish { "Every effect finishes. {marks}" } else { marks }
}

fn has_no_notes<Place>(checks: [Check<Place>]) -> Bool {
  checks.all(check => check.notes.is_empty())
}

// Where a marked block's effect ends beyond the bottom, as in "Phone by 24 px". The previews come
// first.
pub fn Verdict.overruns(self, effect: Int) -> List<Text> {
  overruns_of(effect, @on_previews).map(((device, excess)) => "{device.label} {in_pixels(excess)}")
    + overruns_of(effect, @on_others else [])
      .map(((size, excess)) => "{size.label()} {in_pixels(excess)}")
}
