// At this size a pixel is a cell, and the center of pixel (28, 28) is at (0.5, 0.5).
fn with_cord() -> Relief {
  var relief = Relief(56)
  relief.add_cord(Point(0.5, 0.5), Point(9.5, 0.5), 2.0, 4.0)
  relief
}

test "a cord is highest along its middle, and slopes away on both sides" {
  relief = with_cord()
  expect [26, 27, 28, 29, 30].map(row => relief.heights[row * 56 + 32]) == [0.0, 3.0, 4.0, 3.0, 0.0]
  expect relief.slope(27 * 56 + 32) == Point(0.0, 2.0)
  expect relief.slope(29 * 56 + 32) == Point(0.0, -2.0)
}

test "a blur spreads a cord without moving it" {
  soft = with_cord().blurred(1.0)
  expect soft.heights[28 * 56 + 32].is_near(10.0 / 3.0, 1e-9)
  expect soft.heights[26 * 56 + 32].is_near(1.0, 1e-9)
  expect soft.heights[30 * 56 + 32].is_near(1.0, 1e-9)
}
