import ./checklist
import ./fixtures { at, blank, column }

test "the master joins a hollow to the well, and vents its far end" {
  var rng = random.new(1)
  plan = attempt(blank(), edit rng) else panic("this die is easy")
  expect plan.die.cells_of(:wide) == column(2, 5)
  expect checklist.readiness(plan.die, plan.die.cells_of(:hollow)) == :joined
  expect Casting(plan.die, plan.blob).flaws.is_empty()

  // The well, the runner and the hollow hold 15 cells, and 20 more are allowed.
  expect plan.blob.cells == 35
}

test "there's no plan for a crest that no blob could fill" {
  var rng = random.new(1)
  expect attempt(Die(at(0), grid.cells_where(grid.is_on_face)), edit rng) is none
}

test "two hollows in a row share one vent, at the far end" {
  var rng = random.new(1)
  plan = attempt(Die(at(0), column(4, 7) + column(12, 15)), edit rng) else panic("this die is easy")
  expect plan.die.cells_of(:narrow).all(cell => grid.center_of(cell).y > 14.0)
}

test "a plan is approved only if its own blob fills the crest" {
  die = fixtures.engraved(:wide, :narrow)

  // The well, the runner and the hollow hold 15 cells.
  expect approve(die, Blob { cells: 15, heat: 120 }) is not none
  expect approve(die, Blob { cells: 14, heat: 120 }) is none
  expect approve(die, Blob { cells: 15, heat: 10 }) is none
}
