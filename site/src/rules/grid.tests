import ./fixtures

test "each cell of the face has six neighbors, one cell away" {
  for cell in cells_where(is_on_face) {
    expect neighbors(cell).size == 6
    expect neighbors(cell)
      .all(next => center_of(next).distance_to(center_of(cell)).is_near(1.0, 1e-9))
  }
}

test "a point near a cell's center belongs to that cell" {
  for cell in cells_where(is_on_face) {
    expect cell_at_clamped(center_of(cell).plus(Point.polar(0.49, F64(cell)))) == cell
  }
}

test "a line from the center to anywhere outside crosses the rim and leaves the face" {
  for degrees in 0..360 {
    outside = cell_at_clamped(Point.polar(500.0, F64(degrees).to_radians()))
    expect not is_on_face(outside)
    expect fixtures.line(cell_at_clamped(Point {}), outside).any(cell => rim[cell])
  }
}

test "the rim is only the outermost ring" {
  expect cells_where(cell => rim[cell]).all(cell => 22.9 < center_of(cell).length() < 24.0)
}

test "a line has no gaps" (a: Cell, b: Cell) {
  (from, to) = (cell_at_clamped(center_of(a)), cell_at_clamped(center_of(b)))
  cells = fixtures.line(from, to)
  expect cells.first() == from and cells.last() == to
  for i in 1..cells.size { expect are_adjacent(cells[i - 1], cells[i]) }
}

// A save holds its grooves by these numbers.
test "cells keep their numbers" {
  expect [Point {}, Point(0.0, 1.0), Point(0.87, 0.5)].map(cell_at_clamped) == [1740, 1799, 1741]
  expect cells_where(is_on_face).size == 2077 and rim_cells.size == 162
}
