const phone = Screen { width: 375, height: 667 }

expect px(120).pixels(phone) == 120
expect vh(100).pixels(phone) == 667
expect vh(10).pixels(phone) == 67
expect vh(-10).pixels(phone) == -67
expect length_of(1_000_000, :px, phone) == px(20_000)

test "a length survives a trip through pixels" (length: Length, screen: Screen) {
  expect length_of(length.pixels(screen), length.unit, screen) == length
}
