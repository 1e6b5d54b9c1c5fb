// A slow, plain pour, written from the README. It shares nothing with the real one, not even the
// numbers, and it finds neighbors and the rim by measuring. The proofs take those on trust.
import random
import ./casting { Casting }
import ./die { Cut, Die, Tool }
import ./fixtures { at }
import ./grid { Cell, center_of }
import ./point { Point }
import ./pour { Blob }
import ./reading

// The ticks between a cell's turns to fill, and the degrees that wax loses on entering it.
table toll(cut: Cut) -> (Int, Int) {
  :hollow => (2, 1)
  :narrow => (4, 8)
  else    => (1, 1)
}

// `beside` has each cut cell's cut neighbors, and `heat` each filled cell's degrees, or 0 if it's
// set.
data Model {
  die: Die,
  blob: Blob,
  warmed_at: Int?,
  beside: Map<Cell, List<Cell>>,
  heat: Map<Cell, Int> = Map(),
  spilled: Int = 0,
  // The cells whose turn came in the tick that used up the blob, but that got none of it.
  missed: Set<Cell> = Set(),
}

fn Model.new(die: Die, blob: Blob, warmed_at: Int?) -> Model {
  cut = grid.cells_where(cell => die.cuts[cell] != :metal)
  Model {
    die,
    blob,
    warmed_at,
    beside: Map.of(cut, cell => (cell, cut.filter(other => touch(cell, other)))),
  }
}

fn touch(a: Cell, b: Cell) -> Bool { center_of(a).distance_to(center_of(b)).is_near(1.0, 0.01) }

fn is_at_rim(cell: Cell) -> Bool {
  [30.0, 90.0, 150.0, 210.0, 270.0, 330.0].any(angle => {
    center_of(cell).plus(Point.polar(1.0, angle.to_radians())).length() > 23.99
  })
}

fn Model.left_over(self) -> Int { @blob.cells - @heat.size - @spilled }

fn Model.reach(self, starts: [Cell], is_open: fn(Cell) -> Bool) -> Set<Cell> {
  var reached = Set<Cell>()
  var waiting: List<Cell> = copy starts
  while waiting.pop() is some(cell) {
    if reached.has(cell) or not is_open(cell) { continue }
    reached.add(cell)
    waiting.extend(@beside[cell])
  }

  reached
}

fn Model.vented(self) -> Set<Cell> {
  @reach(@beside.keys().filter(is_at_rim), cell => not @heat.has(cell))
}

fn Model.step(edit self, tick: Int) {
  if @warmed_at == tick {
    for cell in @heat.keys().filter(it => @heat[it] > 0) { @heat[cell] += 20 }
  }

  (before, vented, had_wax) = (copy @heat, @vented(), @left_over() > 0)
  due = @beside.keys().filter(cell => tick % toll(@die.cuts[cell]).0 == 0)
  for cell in due {
    if (before.get(cell) else 0) > 0 and is_at_rim(cell) and @left_over() > 0 { @spilled += 1 }
  }

  for cell, degrees in before { @heat[cell] = max(degrees - 1, 0) }

  for cell in due.filter(it => vented.has(it)) {
    hottest = @beside[cell].map(next => before.get(next) else 0).max() else 0
    source = if cell == @die.gate { @blob.heat } else { hottest }
    degrees = source - toll(@die.cuts[cell]).1
    if degrees <= 0 or not had_wax { continue }
    if @left_over() > 0 { @heat[cell] = degrees } else { @missed.add(cell) }
  }
}

fn expect_agreement(die: Die, blob: Blob, warmed_at: Int? = none) {
  cast = Casting(die, blob, warmed_at: warmed_at)
  var model = Model(die, blob, warmed_at)
  for tick, tally in cast.tallies {
    if tick > 0 { model.step(tick - 1) }
    expect (tally.in_seal, tally.spilled) == (model.heat.size, model.spilled)
    so_far = if warmed_at is some(warming) and warming < tick { warmed_at } else { none }
    for cell, degrees in model.heat {
      expect cast.arrivals[cell] is some(came)
        and came.tick <= tick
        and max(came.sets_at(so_far) - tick, 0) == degrees
    }

    expect (tick >= cast.stills_at()) == (model.left_over() == cast.tallies.last()?.left_over)
  }

  expect model.heat.all((_, degrees) => degrees == 0)
  (joined, vented) = (model.reach([die.gate], _ => true), model.vented())
  for cell, flaw in cast.flaws {
    expect (flaw == :no_runner) == not joined.has(cell)
    is_trapped = joined.has(cell) and not vented.has(cell) and not model.missed.has(cell)
    expect (flaw == :trapped_air) == is_trapped
    if flaw == :ran_out { expect model.left_over() == 0 }
  }
}

// Three round hollows, each with a stroke from the well and another to the outside, by any tools.
fn scribbled(edit rng: random.Rng) -> Die {
  centers = List.filled_by(3, _ => Point.polar(4.0 + 16.0 * rng.float(), 6.3 * rng.float()))
  crest = grid.cells_where(cell => centers.any(it => it.distance_to(center_of(cell)) < 2.2))
  var die = Die(at(0), crest)
  for center in centers {
    outside = center.plus(Point.polar(99.0, 6.3 * rng.float()))
    for end in [at(0), grid.cell_at_clamped(outside)] {
      tools = [Tool.wide, :wide, :narrow, :narrow, :burnish]
      die.engrave(fixtures.line(grid.cell_at_clamped(center), end), tools[rng.below(tools.size)])
    }
  }

  die
}

test "a casting agrees with a plain pour at every tick" (seed: u32) {
  set_time_limit(120s)
  var rng = random.new(seed)
  expect_agreement(scribbled(edit rng), Blob { cells: rng.below(160), heat: rng.below(130) })
}

test "a casting with next to no wax or heat, or with plenty, agrees with a plain pour" {
  blob = Blob { cells: each(0, 1, 2, 500), heat: each(0, 1, 2, 3, 300) }
  expect_agreement(fixtures.engraved(:wide, each(Tool.all)), blob)
}

test "a casting that's warmed at any tick agrees with a plain pour" (seed: u32) {
  set_time_limit(120s)
  var rng = random.new(seed)
  (die, blob) = (scribbled(edit rng), Blob { cells: rng.below(160), heat: rng.below(110) })
  expect_agreement(die, blob, warmed_at: rng.below(blob.heat + 2))
}

test "a casting warmed as the blob runs out, or as a cell fills or sets, agrees with a plain pour" {
  set_time_limit(120s)
  blob = Blob { cells: each(9, 11, 99), heat: 30 }
  expect_agreement(fixtures.engraved(:narrow, :narrow), blob, warmed_at: each(0..=31))
}

test "the rim and the neighbors are the ones that measuring finds" {
  face = grid.cells_where(cell => center_of(cell).length() < 23.99)
  expect grid.cells_where(grid.is_on_face) == face
  expect grid.cells_where(cell => grid.rim[cell]) == face.filter(is_at_rim)
  expect grid.rim_cells == face.filter(is_at_rim)
  for cell in face {
    expect Set.of(grid.neighbors(cell).filter(next => touch(cell, next))).size == 6
  }
}

fn expect_fair_blame(ample: Casting, edit rng: random.Rng) {
  needed = ample.blob.cells - ample.tallies[ample.last_tick()].left_over
  for _ in 0..4 {
    short = Blob { ..ample.blob, cells: rng.below(min(needed, 100) + 1) }
    cast = Casting(ample.die, short, warmed_at: ample.warmed_at)
    expect cast.flaws.all((cell, flaw) => flaw == :ran_out or ample.flaws.has(cell))
  }
}

test "an empty cell that more wax would have filled is blamed on the wax running out" (seed: u32) {
  set_time_limit(120s)
  var rng = random.new(seed)
  die = scribbled(edit rng)
  expect_fair_blame(Casting(die, Blob { cells: 9999, heat: 40 + rng.below(90) }), edit rng)
}

test "a cell that more wax would have filled is blamed on that in a warmed pour too" (seed: u32) {
  set_time_limit(120s)
  var rng = random.new(seed)
  (die, blob) = (scribbled(edit rng), Blob { cells: 9999, heat: 20 + rng.below(70) })
  expect_fair_blame(Casting(die, blob, warmed_at: rng.below(blob.heat)), edit rng)
}

// Watches the plain pour, and notes what each cut cell should read as it goes.
fn expect_plain_readings(die: Die, blob: Blob, warmed_at: Int? = none) {
  cast = Casting(die, blob, warmed_at: warmed_at)
  var model = Model(die, blob, warmed_at), filled = Map<Cell, Text>(), shut_in = Map<Cell, Int>()
  for tick in 0..=cast.last_tick() {
    if tick > 0 { model.step(tick - 1) }
    vented = model.vented()
    for cell in model.beside.keys().filter(grid.is_on_face) {
      if model.heat.get(cell) is some(degrees) and not filled.has(cell) {
        filled[cell] = "filled at tick {tick}, at {degrees}°"
      }

      if not vented.has(cell) and not shut_in.has(cell) { shut_in[cell] = tick }
      wanted: Text = filled.get(cell) else match cast.flaws.get(cell) {
        _ if tick < cast.last_tick() => "empty so far"
        none => "stayed empty"
        some(:no_runner) => "had no runner"
        some(:ran_out) => "the wax ran out"
        some(:too_cold) => "the wax set too soon"
        some(:trapped_air) => "air trapped at tick {shut_in[cell]}"
      }

      expect reading.of(cell, die, cast, tick).ends_with(": {wanted}")
    }
  }
}

test "every cell's reading is what a plain pour did there" (seed: u32) {
  set_time_limit(120s)
  var rng = random.new(seed)
  expect_plain_readings(scribbled(edit rng), Blob { cells: rng.below(160), heat: rng.below(130) })
}

test "every reading of a warmed pour is what a plain pour did there" (seed: u32) {
  set_time_limit(120s)
  var rng = random.new(seed)
  (die, blob) = (scribbled(edit rng), Blob { cells: rng.below(160), heat: rng.below(110) })
  expect_plain_readings(die, blob, warmed_at: rng.below(blob.heat + 2))
}
