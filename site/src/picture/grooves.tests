import ../rules/fixtures { blank, column, engraved }

fn depth_at(die: Die, x: F64, y: F64) -> F64 {
  cavity = cut_into(Relief(560), die)
  var depth = 0.0
  relief.each_pixel_near(560, Point(x, y), 0.0, (index, _) => depth = cavity.heights[index])
  depth
}

test "a wide groove is drawn wider than a narrow one" {
  die = engraved(:wide, :narrow)
  expect depth_at(die, 0.4, 3.5) > 0.0
  expect depth_at(die, 0.0, 15.5) > 0.0 and depth_at(die, 0.4, 15.5) == 0.0
}

test "a groove is drawn through the edge only if air can leave by it" {
  var die = blank()
  die.engrave(column(10, 22), :narrow)
  expect depth_at(die, 0.0, 22.6) == 0.0
  expect depth_at(engraved(:wide, :narrow), 0.0, 24.5) > 0.0
}
