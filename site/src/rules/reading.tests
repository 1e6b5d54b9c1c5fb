import ../heraldry/commission { Commission, Patron }
import ./die { Tool }
import ./fixtures { at, column, engraved }
import ./point { Point }
import ./pour { Blob }
import ./verdict

// Pours Wat's die, once it has these strokes down its middle.
fn wats_pour(strokes: [(Tool, Int, Int)], warmed_at: Int? = none) -> Casting {
  puzzle = Commission(Patron.wat.order())
  var die = puzzle.arms.blank_die()
  for (tool, from, to) in strokes { die.engrave(column(from, to), tool) }

  Casting(die, puzzle.plan.blob, warmed_at: warmed_at)
}

fn at_the_end(cast: Casting, cell: Cell) -> Text { of(cell, cast.die, cast, cast.last_tick()) }

test "with no pour, a cell gives its name, and one that's off the die gives nothing" {
  expect [-9, 0, 3, 7, 23, 24].map(y => of(at(y), engraved(:wide, :narrow), none, 0))
    == ["Brass", "Well", "Wide groove", "Hollow", "Narrow groove", ""]
}

test "the one-star die's cells tell when the wax came, or that it didn't" {
  set_time_limit(120s)
  cast = wats_pour([(:wide, -17, 8), (:narrow, 10, 26)])
  bubble = grid.cell_at_clamped(Point(3.46, 13.0))
  expect cast.last_tick() == 80
  expect at_the_end(cast, at(-17)) == "Well: filled at tick 1, at 79°"
  expect at_the_end(cast, at(2)) == "Wide groove: filled at tick 30, at 50°"
  expect at_the_end(cast, at(8)) == "Hollow: filled at tick 41, at 39°"
  expect at_the_end(cast, at(14)) == "Narrow groove: filled at tick 53, at 20°"
  expect at_the_end(cast, bubble) == "Hollow: air trapped at tick 53"
  expect at_the_end(cast, at(20)) == "Narrow groove: stayed empty"
  expect at_the_end(cast, grid.cell_at_clamped(Point(8.66, 0.0))) == "Brass"

  expect of(at(8), cast.die, cast, 40) == "Hollow: empty so far"
  expect of(at(8), cast.die, cast, 41) == "Hollow: filled at tick 41, at 39°"
  expect of(bubble, cast.die, cast, 79) == "Hollow: empty so far"
}

test "an empty cell of a hollow gives its own reason" {
  set_time_limit(120s)
  uncut = wats_pour([])
  expect at_the_end(uncut, at(8)) == "Hollow: had no runner"
  expect at_the_end(uncut, at(-17)) == "Well: stayed empty"
  expect at_the_end(wats_pour([(:wide, -17, 8)]), at(8)) == "Hollow: air trapped at tick 0"
  expect at_the_end(wats_pour([(:wide, -17, 8), (:narrow, -17, -26)]), at(8))
    == "Hollow: air trapped at tick 2"

  narrow = wats_pour([(:narrow, -17, 26)])
  expect at_the_end(narrow, at(8)) == "Hollow: the wax set too soon"
  expect at_the_end(narrow, at(-6)) == "Hollow: filled at tick 29, at 23°"

  short = Casting(engraved(:wide, :narrow), Blob { cells: 12, heat: 120 })
  expect at_the_end(short, at(7)) == "Hollow: the wax ran out"
}

test "a cell that's cut differently since the pour gives only its name" {
  cast = Casting(engraved(:wide, :narrow), Blob { cells: 40, heat: 120 })
  var recut = engraved(:narrow, :burnish)
  recut.engrave([at(-5)], :wide)
  expect [-5, 0, 3, 12].map(y => of(at(y), recut, cast, cast.last_tick()))
    == ["Wide groove", "Well: filled at tick 1, at 119°", "Narrow groove", "Brass"]
}

test "a cell that filled at the tick of the warming still gives the heat that its wax came with" {
  set_time_limit(120s)
  cast = wats_pour([(:wide, -17, 8), (:narrow, 10, 26)], warmed_at: 41)
  expect at_the_end(cast, at(8)) == "Hollow: filled at tick 41, at 39°"
  expect at_the_end(cast, at(14)) == "Narrow groove: filled at tick 53, at 40°"
  expect cast.last_tick() == 100 and verdict.judge(cast, 32).percent == 95
  expect cast.tallies[100].in_seal == 178 and cast.tallies[100].left_over == 27
}
