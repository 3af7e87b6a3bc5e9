// The story that's open, its history, and what's selected in it.
import storage
import extra/undo { History }
import ../rules/changes { Change }
import ../rules/findings { Subject }
import ../rules/previews { previews_of }
import ../rules/sample
import ../rules/story { Block, Effect, Story }

// Changes from one control are one step of Undo, until it has been left alone for this long.
const burst_gap = 1s

type Burst { control: Text, until: Moment }

var history = History<Story>.new(max_steps: 200)
var burst: Burst? = none
pub var selection: Subject? = none
var chosen_keyframe: Size = 0

// Earlier versions kept the story here. It's only read, and stands in until the first change.
live inherited = storage.slot("story", sample.lighthouse(), from_text: Story.read)

// This area outlasts a crash of the browser.
live saved = storage.slot(
  "story",
  @inherited.value,
  area: :unsent,
  from_text: Story.read,
  on.outside_change: forget_history(),
)

// A drag shows its change as a draft, which isn't saved until the drop.
var draft: Change? = none

pub live settled = @saved.value
pub live current = if @draft is some(change) { change.applied_to(@settled) } else { @settled }
pub live previews = previews_of(@current)
pub live checks = @previews.map(preview => preview.check)
pub live is_unreadable = @saved.is_unreadable or (@saved.found is none and @inherited.is_unreadable)
pub live is_unsaved = @saved.has_failed
pub live can_undo = @history.can_undo()
pub live can_redo = @history.can_redo()

// This is the effect's block, if an effect is selected.
pub live selected_block: Block? = match @selection {
  some(:block(id)) => @current.block(id)
  some(:effect(id)) => @current.owner(id)
  none => none
}

pub live selected_effect: Effect? = if @selection is some(:effect(id)) {
  @current.effect(id)
} else {
  none
}

// The selected effect's selected keyframe. Undo may have taken away the one that was chosen.
pub live keyframe_index: Size = if @selected_effect is some(effect) {
  min(@chosen_keyframe, effect.track.keyframes.size - 1)
} else {
  0
}

pub fn select(subject: Subject?, keyframe: Size = 0) {
  @chosen_keyframe = keyframe
  @selection = subject
  @burst = none
}

// A tab that was frozen in the background may have missed another's save.
pub fn catch_up() { @saved.read_again() }

// A field or a slider names itself as the `control`, since it makes many changes in a row.
pub fn make(change: Change, control: Str = "") {
  @draft = none
  shown = copy @saved.value
  before = @saved.change(newest => replace(edit newest, change.applied_to(newest)))
  if before != shown { forget_history() }
  if before == @saved.value { return }

  now = Clock.now()
  is_same_step = @burst is some(burst) and burst.control == control and now < burst.until
  if not is_same_step { @history.record(before) }
  @burst = if control.is_empty() { none } else { Burst { control, until: now + burst_gap } }
}

pub fn begin_draft(change: Change) { @draft = change }

// Any other change drops the draft, and the rest of that drag does nothing.
pub fn revise_draft(change: Change) {
  if @draft is not none { @draft = change }
}

pub fn keep_draft() {
  if @draft.take() is some(change) { make(change) }
}

pub fn drop_draft() { @draft = none }

pub fn remove_selected() {
  block = @selected_block?.id else return
  if @selection is some(:effect(id)) {
    make(:remove_effect(id))
    select(:block(block))
  } else {
    make(:remove_block(block))
    select(none)
  }
}

pub fn step_back() {
  var restored = copy @saved.value
  if @history.undo(edit restored) { restore(restored) }
}

pub fn step_forward() {
  var restored = copy @saved.value
  if @history.redo(edit restored) { restore(restored) }
}

fn restore(restored: Story) {
  @draft = none
  @burst = none
  shown = copy @saved.value
  @saved.change(newest => if newest == shown { newest = restored })
  if @saved.value != restored { forget_history() }
}

// Once another tab has saved, Undo here would erase its work.
fn forget_history() {
  @history.clear()
  @draft = none
  @burst = none
}
