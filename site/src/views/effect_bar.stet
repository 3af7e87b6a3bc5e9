// An effect's range and keyframes in the timeline, which move by dragging or by the arrow keys.
import page
import extra/sortable/dragging
import ../rules/axis { Axis }
import ../rules/findings { is_troubled }
import ../rules/layout { Timed }
import ../rules/previews { Preview }
import ../rules/retiming { Handle, dragged, nudge_size }
import ../state/editor
import ../state/navigation
import ./numbers { nearest, place_on, ratio, span_text }

// How things stood when a drag began.
type Grab { timed: Timed, handle: Handle, x: F64, lane_width: F64 }

pub view EffectBar(timed: Timed, preview: Preview, axis: Axis) {
  var grab: Grab? = none
  live drag = dragging.drag<Handle>(
    on.lift: lift(value),
    on.follow: follow(),
    on.drop: editor.keep_draft(),
    on.cancel: editor.drop_draft(),
  )

  fn press(handle: Handle, event: PointerEvent) {
    lane = page.rect("#row-{timed.effect.id} .lane") else return
    if @drag.begin(handle, event.handle, on_handle: true) {
      @grab = Grab { timed, handle, x: event.client_x, lane_width: lane.width }
    }
  }

  fn lift(handle: Handle) {
    editor.select(
      :effect(timed.effect.id),
      keyframe: if handle is :keyframe(index) { index } else { 0 },
    )
    editor.begin_draft(:set_effect(timed.effect))

    // The move that lifts a handle isn't reported again, and it may be the only one.
    follow()
  }

  fn follow() {
    from = @grab else return
    distance = nearest((@drag.pointer.x - from.x) / from.lane_width * F64(axis.length()))
    editor.revise_draft(
      :set_effect(dragged(from.timed, from.handle, distance, preview.layout.screen))
    )
  }

  fn nudge(handle: Handle, direction: Int) {
    screen = preview.layout.screen
    editor.make(
      :set_effect(dragged(timed, handle, direction * nudge_size(timed, screen), screen)),
      control: "nudge",
    )
  }

  <div
    class="effect"
    class.troubled={is_troubled(:effect(timed.effect.id), preview.check.to_mend)}
    style.left="{place_on(axis, timed.range.start)}%"
    style.width="{ratio(100 * timed.range.length(), axis.length())}%"
  >
    <button
      class="plain bar"
      aria-label="Plays from {span_text(timed.range.start, timed.range.end)}"
      on.click={navigation.inspect_in_place(:effect(timed.effect.id))}
      on.pointerdown={press(:bar, event)}
      on.keydown.left.prevent={nudge(:bar, -1)}
      on.keydown.right.prevent={nudge(:bar, 1)}
    ></button>
    for i, keyframe in timed.effect.track.keyframes key i {
      <button
        class="plain diamond"
        aria-label="Keyframe at {keyframe.at}%"
        aria-pressed={editor.selected_effect?.id == timed.effect.id and editor.keyframe_index == i}
        style.left="{keyframe.at}%"
        on.click={navigation.inspect_keyframe(timed.effect.id, i)}
        on.pointerdown={press(:keyframe(i), event)}
        on.keydown.left.prevent={nudge(:keyframe(i), -1)}
        on.keydown.right.prevent={nudge(:keyframe(i), 1)}
      ></button>
    }
  </div>
}
