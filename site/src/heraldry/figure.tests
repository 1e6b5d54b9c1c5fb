import ../rules/flood
import ./charges { Charge }

test "a mirrored square is placed, and knows how deep a point is" {
  square =
    Figure("M 0 -100 L 100 -100 L 100 100 L 0 100", "").mirrored().placed(Point(0.0, 5.0), 2.0)
  expect square.bounds() == (Point(-2.0, 3.0), Point(2.0, 7.0))
  expect square.depth_at(Point(-1.5, 5.0)) == 0.5
  expect square.depth_at(Point(5.0, 5.0)) == -3.0

  // Its five columns have 5, 4, 5, 4 and 5 cells.
  expect square.cells().size == 23
}

test "every charge is one hollow, and a groove that touches its outline joins it" {
  for charge in Charge.all {
    for radius in if charge is :fess | :bend | :chevron {
      [11.0, 11.5, 12.0]
    } else {
      [3.2, 4.4, 5.6]
    } {
      figure = charge.figure().placed(Point {}, radius)
      cells = figure.cells()
      expect flood.islands(cells).size == 1
      for point in figure.outline {
        touched = grid.cell_at_clamped(point)
        expect cells.has(touched) or grid.neighbors(touched).any(next => cells.has(next))
      }
    }
  }
}
