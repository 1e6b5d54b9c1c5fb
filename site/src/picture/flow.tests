import ../heraldry/arms { Layout }
import ../heraldry/commission { Commission, Order, Patron }
import ../rules/fixtures
import ../rules/grid { Cell }
import ./artwork { Artwork }

const size = 448

// The master's plan with a runner right across it, which plugs some vents too soon.
fn botched(puzzle: Commission) -> Casting {
  var die = copy puzzle.plan.die
  die.engrave(
    fixtures.line(die.gate, grid.cell_at_clamped(grid.center_of(die.gate).times(-1.0))),
    :wide,
  )
  Casting(die, puzzle.plan.blob)
}

fn specks_for(puzzle: Commission, cast: Casting) -> List<Speck> {
  specks_of(cast, Artwork(puzzle.arms, Relief(size)).cavity)
}

fn shows_wax(picture: Image, cell: Cell) -> Bool {
  var pixel = 0
  relief.each_pixel_near(size, grid.center_of(cell), 0.0, (index, _) => pixel = index)
  picture.bytes[pixel * 4 + 3] > 127
}

test "wax is drawn where the crest filled, and never where it didn't" {
  puzzle = Commission(each(Patron.wat, Patron.hild, Patron.isolde).order())
  cast = botched(puzzle)
  specks = specks_for(puzzle, cast)
  expect not cast.flaws.is_empty()

  var picture = Image(size)
  for tick in 0..=cast.last_tick() {
    paint(edit picture, specks, :woad, F64(tick))
    expect not cast.flaws.keys().any(cell => shows_wax(picture, cell))
  }

  // A cell whose center is outside the outline is drawn as the hollow's wall.
  for hollow in puzzle.arms.hollows {
    for cell in hollow.cells.filter(it => hollow.figure.depth_at(grid.center_of(it)) >= 0.0) {
      expect shows_wax(picture, cell) or cast.flaws.has(cell)
    }
  }
}

test "wax that has set looks the same from then on, and a replay starts from a dry die" {
  puzzle = Commission(Patron.wat.order())
  cast = botched(puzzle)
  specks = specks_for(puzzle, cast)
  var early = Image(size), late = Image(size)
  paint(edit early, specks, :woad, 70.0)
  paint(edit late, specks, :woad, F64(cast.last_tick()))

  set_early = specks.filter(speck => speck.sets <= 70.0).map(speck => speck.index * 4)
  expect 0 < set_early.size < specks.size
  expect set_early.all(at => early.bytes[at..at + 4] == late.bytes[at..at + 4])

  paint(edit late, specks, :woad, 0.0)
  expect specks.all(speck => late.bytes[speck.index * 4 + 3] == 0)
}

test "the master's own seal for Isolde has wax in the tip of its left crown" {
  puzzle = Commission(Patron.isolde.order())
  cast = Casting(puzzle.plan.die, puzzle.plan.blob)
  tip = grid.cell_at_clamped(Point(-6.9, -10.0))
  var picture = Image(size)
  paint(edit picture, specks_for(puzzle, cast), :woad, F64(cast.last_tick()))
  expect cast.die.cuts[tip] == :hollow and cast.flaws.is_empty()
  expect shows_wax(picture, tip)
}

// The pixels of a hollow, out to the middle of its wall.
fn pixels_of(hollow: arms.Hollow) -> List<Int> {
  (low, high) = hollow.figure.bounds()
  var pixels = List<Int>()
  relief.each_pixel(size, low, high, 0.1, (index, point) => {
    if hollow.figure.depth_at(point) > -0.1 { pixels.push(index) }
  })

  pixels
}

test "a full hollow is all wax and an empty one has none, whatever is in the grooves round it" (
  layout: Layout,
  seed: u32,
) {
  set_time_limit(300s)
  puzzle = Commission(Order { ..Patron.wat.order(), layout, seed })
  for cast in [Casting(puzzle.plan.die, puzzle.plan.blob), botched(puzzle)] {
    covers = Map.of(specks_for(puzzle, cast), speck => (speck.index, speck.cover))
    for hollow in puzzle.arms.hollows {
      empty = hollow.cells.count(cell => cast.flaws.has(cell))
      pixels = pixels_of(hollow)
      expect empty > 0 or pixels.all(pixel => covers.get(pixel) == 1.0)
      expect empty < hollow.cells.size or not pixels.any(pixel => covers.has(pixel))
    }
  }
}

test "wax that had set doesn't glow again when the die is warmed, though the rest does" {
  puzzle = Commission(Patron.wat.order())
  var die = puzzle.arms.blank_die()
  die.engrave(fixtures.column(-17, 8), :wide)
  die.engrave(fixtures.column(0, 3) + fixtures.column(10, 26), :narrow)

  // The rose's wax sets at tick 52, and the acorn's at 80.
  var plain = Image(size), warmed = Image(size)
  paint(edit plain, specks_for(puzzle, Casting(die, puzzle.plan.blob)), :woad, 53.0)
  paint(edit warmed, specks_for(puzzle, Casting(die, puzzle.plan.blob, warmed_at: 52)), :woad, 53.0)
  is_unchanged = [1, 0].map(hollow => pixels_of(puzzle.arms.hollows[hollow]).all(pixel => {
    plain.bytes[pixel * 4..pixel * 4 + 4] == warmed.bytes[pixel * 4..pixel * 4 + 4]
  }))

  expect shows_wax(warmed, fixtures.at(6)) and is_unchanged == [true, false]
}
