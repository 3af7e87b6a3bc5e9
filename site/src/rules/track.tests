fn blink() -> Track {
  var track = Track(Pose { opacity: 0 }, Pose { opacity: 0 })
  _ = track.add(Keyframe { at: 20, pose: Pose {} })
  track
}

fn places(track: Track) -> List<Int> { track.keyframes.map(keyframe => keyframe.at) }

test "a look lies between the keyframes on either side" {
  opacities = [0, 500, 2000, 4000, 10_000].map(at => blink().look_at(at, :linear).opacity)
  expect opacities == [0, 2500, 10_000, 7500, 0]
}

test "easing starts over at each keyframe" {
  expect blink().look_at(1000, :ease_in).opacity == 2500
  expect blink().look_at(6000, :ease_in).opacity == 7500
}

test "a second keyframe in one place isn't added" {
  var track = blink()
  expect track.add(Keyframe { at: 20, pose: Pose { x: 5 } }) == 1
  expect track == blink()
}

test "a keyframe can't pass its neighbors" {
  var track = blink()
  track.move(1, 250)
  expect places(track) == [0, 99, 100]
  track.move(1, -3)
  expect places(track) == [0, 1, 100]
}

test "the two ends stay" {
  var track = blink()
  track.move(0, 10)
  track.remove(2)
  track.remove(0)
  expect track == blink()
  track.remove(1)
  expect places(track) == [0, 100]
}

test "there's a free place until every percent is taken" {
  var track = blink()
  expect track.free_place(7) == 7 and track.free_place(20) == 60
  while track.free_place(0) is some(at) { _ = track.add(Keyframe { at, pose: Pose {} }) }
  expect track.keyframes.size == 101
}
