import ./fixtures { at, blank, column }

test "a groove passes over the well and the crest, and stops at the rim" {
  var die = blank()
  die.engrave(column(0, 30), :wide)
  expect die.cells_of(:wide) == column(2, 5) + column(10, 23)
  expect die.cells_of(:hollow) == column(6, 9)
  expect die.cells_of(:well).size == 7
}

test "a wide groove scars twice as much as a narrow one, and burnishing removes either" {
  var die = blank()
  die.engrave(column(2, 5), :wide)
  die.engrave(column(10, 12), :narrow)
  expect die.scars() == 11
  die.engrave([at(2)], :narrow)
  expect die.scars() == 10
  die.engrave(column(0, 30), :burnish)
  expect die == blank()
}

test "a tool that's run over everything cuts all but the well, the crest and what's off the face" {
  tool = each(Tool.all)
  var die = fixtures.engraved(:wide, :narrow)
  die.engrave(grid.cells_where(_ => true), tool)
  expect die.cells_of(:well) == blank().cells_of(:well)
  expect die.cells_of(:hollow) == column(6, 9)

  // The face has 2,077 cells, of which the well takes 7 and the hollow 4.
  expect die.cells_of(:wide).size == if tool == :wide { 2066 } else { 0 }
  expect die.cells_of(:narrow).size == if tool == :narrow { 2066 } else { 0 }
}
