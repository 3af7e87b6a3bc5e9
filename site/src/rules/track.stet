// An effect's keyframes, and the look that they give at each point of the effect.
import json { Json }
import ./look { Easing, Look, Percent, Pose, Share, whole }

pub data Keyframe { at: Percent, pose: Pose }

// There's always a keyframe at each end, and no two are out of order or in the same place.
pub type Track { pub readonly keyframes: List<Keyframe> }
  claim @keyframes.size >= 2
  claim @keyframes[0].at == 0 and @keyframes[@keyframes.size - 1].at == 100
  claim every i in 1..@keyframes.size { @keyframes[i - 1].at < @keyframes[i].at }

pub Track is Json

pub fn Track.new(from: Pose, to: Pose) -> Track {
  Track { keyframes: [Keyframe { at: 0, pose: from }, Keyframe { at: 100, pose: to }] }
}

pub fn Track.last_pose(self) -> Pose { @keyframes[@keyframes.size - 1].pose }

// Only the keyframes between the two ends can be moved or removed.
pub fn Track.is_inner(self, index: Int) -> Bool { 0 < index < @keyframes.size - 1 }

// How far up or down the effect ever moves its block, in parts of the screen's height.
pub fn Track.furthest_move(self) -> Int {
  claim result >= 0 and every keyframe in @keyframes { keyframe.pose.look().y.abs() <= result }

  var most = 0
  for keyframe in @keyframes { most = max(most, keyframe.pose.look().y.abs()) }
  most
}

pub fn Track.ever_enlarges(self) -> Bool { @keyframes.any(keyframe => keyframe.pose.scale > 100) }

pub fn Track.look_at(self, progress: Share, easing: Easing) -> Look {
  claim result.is_possible() and result.y.abs() <= @furthest_move()
  claim result.scale <= if @ever_enlarges() { 3 * whole } else { whole }
  claim every keyframe in @keyframes {
    if progress == keyframe.at * 100 { result == keyframe.pose.look() }
  }

  next = @keyframes.find_where(keyframe => keyframe.at * 100 >= progress)
    else panic("the last keyframe is at the end")
  to = @keyframes[next]
  if to.at * 100 == progress { return to.pose.look() }

  from = @keyframes[next - 1]
  share = (progress - from.at * 100) * whole / ((to.at - from.at) * 100)
  from.pose.look().toward(to.pose.look(), easing.apply(share))
}

// Gives `wanted` if it has no keyframe, and otherwise the middle of the widest gap.
pub fn Track.free_place(self, wanted: Percent) -> Percent? {
  if @keyframes.all(keyframe => keyframe.at != wanted) { return wanted }

  gaps = List.filled_by(@keyframes.size - 1, i => (@keyframes[i].at, @keyframes[i + 1].at))
  (from, to) = try gaps.max_by(gap => gap.1 - gap.0)
  if to - from > 1 { (from + to) / 2 } else { none }
}

// Returns the new keyframe's index. If there's one in that place already, it's left as it is.
pub fn Track.add(edit self, added: Keyframe) -> Size {
  claim result < @keyframes.size and @keyframes[result].at == added.at

  index = @keyframes.find_where(keyframe => keyframe.at >= added.at)
    else panic("the last keyframe is at the end")
  if @keyframes[index].at != added.at { @keyframes.insert(index, added) }
  index
}

// A keyframe stops just short of its neighbors.
pub fn Track.move(edit self, index: Int, to: Int) {
  if not @is_inner(index) { return }
  @keyframes[index].at = to.clamp(@keyframes[index - 1].at + 1, @keyframes[index + 1].at - 1)
}

pub fn Track.remove(edit self, index: Int) {
  if @is_inner(index) { _ = @keyframes.remove(index) }
}

pub fn Track.set_pose(edit self, index: Size, pose: Pose) {
  if index < @keyframes.size { @keyframes[index].pose = pose }
}
