import ../heraldry/commission { Commission, Patron }
import ../rules/die { Die }
import ../rules/fixtures
import ../rules/grid

fn height_at(seal: Seal, point: Point) -> F64 {
  var height = 0.0
  relief.each_pixel_near(448, point, 0.0, (index, _) => height = seal.surface.heights[index])
  height - wafer_thickness
}

fn seal_of(puzzle: Commission, die: Die) -> Seal {
  Seal(puzzle.order, Artwork(puzzle.arms, Relief(448)), Casting(die, puzzle.plan.blob))
}

test "the crest stands high only where it filled, and a groove that stayed dry still scars" {
  puzzle = Commission(Patron.wat.order())
  (acorn, field) = (Point(0.0, -7.0), Point(8.66, 0.5))
  perfect = seal_of(puzzle, puzzle.plan.die)
  expect height_at(perfect, acorn) > 1.0 and height_at(perfect, field) < 0.05

  var scratched = puzzle.arms.blank_die()
  scratched.engrave(
    fixtures.line(grid.cell_at_clamped(Point(8.66, -3.0)), grid.cell_at_clamped(Point(8.66, 3.0))),
    :narrow,
  )
  failed = seal_of(puzzle, scratched)
  expect height_at(failed, acorn) < 0.2 and height_at(failed, field) > 0.1
}

test "a bubble of one cell leaves a pit in the seal" {
  puzzle = Commission(Patron.joan.order())
  (cell, its_vent) = (2566, 2570)
  var die = copy puzzle.plan.die
  die.engrave([its_vent], :burnish)
  expect Casting(die, puzzle.plan.blob).flaws.keys() == [cell]
  expect height_at(seal_of(puzzle, puzzle.plan.die), grid.center_of(cell)) > 0.45
  expect height_at(seal_of(puzzle, die), grid.center_of(cell)) < 0.2
}
