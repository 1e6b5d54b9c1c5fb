import ../heraldry/commission { Commission, Patron }
import ./die { Die }
import ./fixtures { at, column, engraved }
import ./point { Point }
import ./pour { Blob }

const hollow = column(6, 9)
const plenty = Blob { cells: 90, heat: 120 }

expect outcome(Casting(engraved(:wide, :narrow), plenty), hollow) == "full"
expect outcome(Casting(engraved(:burnish, :narrow), plenty), hollow) == "had no runner"
expect outcome(Casting(engraved(:wide, :burnish), plenty), hollow) == "its air had no way out"

expect outcome(Casting(engraved(:wide, :narrow), Blob { cells: 12, heat: 120 }), hollow)
  == "the wax ran out"

expect outcome(Casting(engraved(:narrow, :narrow), Blob { cells: 90, heat: 30 }), hollow)
  == "the wax set too soon"

test "a vent halfway along a hollow leaves one bubble, however many cells that has" {
  var die = Die(at(0), column(2, 16))
  die.engrave(fixtures.line(at(8), grid.cell_at_clamped(Point(30.0, 0.0))), :narrow)
  cast = Casting(die, plenty)
  expect cast.flaws.size > 5 and outcome(cast, column(2, 16)) == "1 bubble"
}

test "a hollow that's vented well, but is a few cells short of wax, isn't said to have a bubble" {
  puzzle = Commission(Patron.joan.order())
  var die = copy puzzle.plan.die
  die.engrave(die.cells_of(:narrow)[13..], :wide)
  (blob, lower_martlet) = (puzzle.plan.blob, puzzle.arms.hollows[3].cells)
  expect outcome(Casting(die, Blob { ..blob, cells: blob.cells + 5 }), lower_martlet) == "full"
  expect outcome(Casting(die, blob), lower_martlet) == "the wax ran out"
}
