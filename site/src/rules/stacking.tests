const pieces = [
  Piece { height: 500 },
  Piece { height: 200, pin_distance: 300 },
  Piece { height: 100 },
]

test "a pin makes room for itself" {
  page = stack(pieces, 20, 600)
  expect page.slots.map(slot => slot.top) == [20, 540, 1060]
  expect page.height == 1180
}

test "a pinned piece waits in the middle of the screen" {
  slot = stack(pieces, 20, 600).slots[1]
  expect [339, 340, 500, 640, 641].map(scroll => slot.top_at(scroll)) == [201, 200, 200, 200, 199]
}

test "an edge reaches a line above its pin only after the pin" {
  slot = stack(pieces, 20, 600).slots[1]
  expect slot.reaches(:top, 600) == -60
  expect slot.reaches(:middle, 300) == 340
  expect slot.reaches(:middle, 299) == 641
}

test "a piece that opens above its pin's line is held where it is" {
  slot = stack([Piece { height: 100, pin_distance: 50 }], 20, 600).slots[0]
  expect [0, 50, 51].map(scroll => slot.top_at(scroll)) == [20, 20, 19]
}
