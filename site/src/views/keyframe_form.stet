import icons { Icon }
import ../rules/look { Pose, in_percent }
import ../rules/story { Effect }
import ../rules/track { Keyframe }
import ../state/editor
import ../state/navigation
import ../state/transport
import ./controls { PercentField }

pub view KeyframeFields(effect: Effect) {
  <header>
    <h2>"Keyframes"</h2>
    <AddButton effect={effect}/>
    <button
      class="ghost icon small"
      aria-label="Remove keyframe"
      data-tip="Remove keyframe"
      disabled={not effect.track.is_inner(editor.keyframe_index)}
      on.click={remove(effect)}
    >
      <Icon name={icons.diamond_minus}/>
    </button>
  </header>
  <div class="keyframes">
    for i, keyframe in effect.track.keyframes key i {
      <button
        class="small"
        aria-pressed={i == editor.keyframe_index}
        on.click={navigation.inspect_keyframe(effect.id, i)}
      >
        <Icon name={icons.diamond}/>"{keyframe.at}%"
      </button>
    }
  </div>
  if effect.track.keyframes.get(editor.keyframe_index) is some(keyframe) {
    <PoseFields pose={keyframe.pose} on.change={set_pose(effect, value)}/>
  }
}

view AddButton(effect: Effect) {
  live progress =
    transport.page.effect(effect.id)?.range.progress(transport.scroll_on(transport.lead))
  live place = effect.track.free_place(in_percent(@progress else 0))

  if @place is some(at) {
    <button class="ghost small" on.click={add(effect, at)}>
      <Icon name={icons.diamond_plus}/>"Add at {at}%"
    </button>
  }
}

view PoseFields(pose: Pose, on.change: Pose) {
  <PercentField
    label="Opacity"
    percent={pose.opacity}
    on.change={on.change(Pose { ..pose, opacity: value })}
  />
  <PercentField
    label="Across"
    percent={pose.x}
    least={-100}
    on.change={on.change(Pose { ..pose, x: value })}
  />
  <PercentField
    label="Down"
    percent={pose.y}
    least={-100}
    on.change={on.change(Pose { ..pose, y: value })}
  />
  <PercentField
    label="Scale"
    percent={pose.scale}
    least={10}
    most={300}
    on.change={on.change(Pose { ..pose, scale: value })}
  />
  <PercentField
    label="Wiped"
    percent={pose.cover}
    on.change={on.change(Pose { ..pose, cover: value })}
  />
}

// A new keyframe starts with the look that the effect already has there.
fn add(take effect: Effect, at: Int) {
  pose = effect.track.look_at(at * 100, effect.easing).pose()
  index = effect.track.add(Keyframe { at, pose })
  editor.make(:set_effect(effect))
  navigation.inspect_keyframe(effect.id, index)
}

fn remove(take effect: Effect) {
  effect.track.remove(editor.keyframe_index)
  editor.make(:set_effect(effect))
}

fn set_pose(take effect: Effect, pose: Pose) {
  effect.track.set_pose(editor.keyframe_index, pose)
  editor.make(:set_effect(effect), control: "pose")
  navigation.show_keyframe(effect.id, editor.keyframe_index)
}
