import ./fixtures { at, column }
import ./point { Point }

fn through(tool: Tool, stops: [Cell]) -> Stroke {
  var stroke = Stroke(tool, grid.hex_of(at(0)))
  for stop in stops { stroke.move_to(grid.hex_of(stop)) }

  stroke
}

test "a quick stroke leaves no gaps" { expect through(:wide, [at(9)]).covered() == column(0, 9) }

test "a wobble is straightened" {
  expect through(:narrow, [grid.cell_at_clamped(Point(0.9, 0.5)), at(1), at(2)]).covered()
    == column(0, 2)
}

test "going back along a groove takes it back, but a burnisher can scrub to and fro" {
  expect through(:wide, [at(9), at(4)]).covered() == column(0, 4)
  expect through(:burnish, [at(9), at(4)]).covered().has(at(10))
}

test "however a hand wanders, its groove runs unbroken from where it began to where it is" (
  stops: List<Cell>,
) {
  cells = through(:narrow, stops.map(stop => grid.cell_at_clamped(grid.center_of(stop))) + [at(7)])
    .covered()
  expect cells.first() == at(0) and cells.last() == at(7)
  for i in 1..cells.size {
    if cells[i - 1..=i].any(grid.is_on_face) { expect grid.are_adjacent(cells[i - 1], cells[i]) }
  }
}

test "a hand that overshoots the rim and drifts sideways cuts nothing more" {
  cells = through(:narrow, [at(30), grid.cell_at_clamped(Point(12.0, 28.0))]).covered()
  expect cells.filter(grid.is_on_face) == column(0, 23)
}

test "under the loupe, a burnisher covers only the cells that it passes over" {
  var stroke = Stroke(:burnish, grid.hex_of(at(0)), is_close: true)
  stroke.move_to(grid.hex_of(at(4)))
  expect stroke.covered() == column(0, 4)
}

test "a burnisher that's dragged across the rim's edge rubs out what it crosses, unlike a groove" {
  for (tool, is_touched) in [(Tool.burnish, true), (Tool.narrow, false)] {
    var stroke = Stroke(tool, tip_at(Point(-9.0, 23.0), tool), is_close: true)
    stroke.move_to(tip_at(Point(9.0, 23.0), tool))
    expect stroke.covered().has(at(23)) == is_touched
  }
}
