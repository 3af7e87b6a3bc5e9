// An effect's range and keyframes, in the timeline.
import ../rules/axis { Axis }
import ../rules/findings { Outcome }
import ../rules/layout { Timed }
import ./numbers { place_on, ratio, span_text }

pub view EffectBar(timed: Timed, outcome: Outcome, axis: Axis) {
  <div
    class="bar"
    class.troubled={outcome.is_troubled(:effect(timed.effect.id))}
    role="img"
    aria-label="Plays from {span_text(timed.range.start, timed.range.end)}"
    style.left="{place_on(axis, timed.range.start)}%"
    style.width="{ratio(100 * timed.range.length(), axis.length())}%"
  >
    for i, keyframe in timed.effect.track.keyframes key i {
      <span class="diamond" style.left="{keyframe.at}%"></span>
    }
  </div>
}
