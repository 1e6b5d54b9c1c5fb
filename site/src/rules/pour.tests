import ./die { Tool }
import ./fixtures { at, blank, column, engraved }

const plenty = Blob { cells: 500, heat: 120 }

fn finished(take die: Die, blob: Blob) -> Pour {
  var pour = Pour(die, blob)
  while not pour.is_over() { pour.step() }

  pour
}

fn ticks_to_reach(take die: Die, cell: Cell) -> Int {
  var pour = Pour(die, plenty)
  while pour.wax[cell] == :empty { pour.step() }

  pour.tick
}

fn filled(pour: Pour, cells: [Cell]) -> List<Cell> { cells.filter(cell => pour.wax[cell] == :set) }

test "a hollow with a runner and a vent fills" {
  expect filled(finished(engraved(:wide, :narrow), plenty), column(6, 9)) == column(6, 9)
}

test "with no vent, the wax can't even enter the well" {
  pour = finished(engraved(:wide, :burnish), plenty)
  expect pour.in_seal() == 0 and pour.left_over == 500
}

test "a vent that stops one cell short of the rim is no vent" {
  var die = engraved(:wide, :narrow)
  die.engrave([at(23)], :burnish)
  expect finished(die, plenty).in_seal() == 0
}

test "wax that plugs the only vent traps the air beyond it" {
  var die = engraved(:wide, :burnish)
  die.engrave(column(-2, -23), :narrow)
  expect filled(finished(die, plenty), column(0, 9)) == column(0, 1)
}

test "wax crosses a wide groove four times as fast as a narrow one" {
  (wide, narrow) = (engraved(:wide, :narrow), engraved(:narrow, :narrow))
  expect ticks_to_reach(wide, at(5)) - ticks_to_reach(wide, at(2)) == 3
  expect ticks_to_reach(narrow, at(5)) - ticks_to_reach(narrow, at(2)) == 12
}

test "wax cools as it travels, and sets sooner in a narrow groove" {
  lukewarm = Blob { cells: 500, heat: 30 }
  expect filled(finished(engraved(:wide, :narrow), lukewarm), column(0, 9)) == column(0, 9)
  expect filled(finished(engraved(:narrow, :narrow), lukewarm), column(0, 9)) == column(0, 3)
}

test "a narrow vent freezes shut, but a wide one spills the rest of the blob" {
  blob = Blob { cells: 40, heat: 120 }
  expect finished(engraved(:wide, :narrow), blob).spilled == 0

  // The well holds 7 cells, the runner 4, the hollow 4 and the vent 14.
  pour = finished(engraved(:wide, :wide), blob)
  expect (pour.in_seal(), pour.spilled, pour.left_over) == (29, 11, 0)
}

test "a small blob runs out" {
  pour = finished(engraved(:wide, :narrow), Blob { cells: 13, heat: 120 })
  expect filled(pour, column(6, 9)) == column(6, 7) and pour.left_over == 0
}

test "molten wax is always joined to the gate by molten wax, and sets in the end" (
  strokes: [(Cell, Cell, Tool); 6],
) {
  var die = engraved(:wide, :narrow)
  for (from, to, tool) in strokes {
    die.engrave(
      fixtures.line(
        grid.cell_at_clamped(grid.center_of(from).times(0.2)),
        grid.cell_at_clamped(grid.center_of(to)),
      ),
      tool,
    )
  }

  var pour = Pour(die, Blob { cells: 90, heat: 40 })
  for _ in 0..40 {
    pour.step()
    molten = pour.wax.map(wax => wax is :molten(_))
    expect flood.spread(molten, flood.flags([at(0)])) == molten
  }

  expect pour.is_over()
}

test "a narrow vent spills one cell in four ticks" {
  var die = blank()
  die.engrave(column(-2, -23), :narrow)

  // The wax reaches the rim with 57 degrees left, so it runs for 57 ticks.
  expect finished(die, Blob { cells: 500, heat: 300 }).spilled == 14
}
