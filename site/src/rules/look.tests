expect Easing.all.map(easing => easing.apply(2500)) == [2500, 625, 4375, 1562]

test "no easing ever runs backward" {
  for easing in Easing.all {
    for share in 0..whole { expect easing.apply(share) <= easing.apply(share + 1) }
  }
}

test "two effects combine" {
  first = Pose { opacity: 50, x: 10, y: 5, scale: 200, cover: 70 }.look()
  second = Pose { opacity: 40, x: -30, y: 1, scale: 75, cover: 60 }.look()
  expect first.combined(second) == Pose { opacity: 20, x: -20, y: 6, scale: 150, cover: 100 }.look()
}

test "a pose survives a trip through a look" (pose: Pose) { expect pose.look().pose() == pose }
