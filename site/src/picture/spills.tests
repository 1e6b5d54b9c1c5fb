import ../rules/fixtures { at, column, engraved }
import ../rules/pour { Blob }

test "a drop forms outside the vent that spills, once it does" {
  cast = Casting(engraved(:wide, :wide), Blob { cells: 40, heat: 120 })
  expect drops_at(cast, 10).is_empty()
  drops = drops_at(cast, cast.last_tick())
  expect drops.size == 1 and drops[0].center.x == 0.0 and drops[0].center.y > 24.6
}

test "a drop that has set keeps its size while another vent spills" {
  var die = engraved(:wide, :wide)
  die.engrave(column(-2, -23), :wide)
  die.engrave(column(-20, -23) + [at(23)], :narrow)
  cast = Casting(die, Blob { cells: 200, heat: 90 })
  set_at = cast.arrivals[at(-23)]?.sets_at(none) else panic("wax reaches the upper vent")
  expect cast.tallies[set_at].spilled < cast.tallies[cast.last_tick()].spilled
  expect drops_at(cast, set_at + 1)[0] == drops_at(cast, set_at)[0]
}

fn radius_outside(outlet: Cell, drops: [Drop]) -> F64 {
  center = grid.center_of(outlet)
  drops.first_where(drop => center.distance_to_segment(Point {}, drop.center) < 0.01)?.radius
    else 0.0
}

test "drops hold the wax that has spilled, and only one whose vent is molten can change" (
  vents: [(u8, u8); 3],
  cells: u8,
  heat: u8,
  warming: u8?,
) {
  // Each vent is wide from the well, and narrow for its last few cells.
  var die = fixtures.blank()
  for (angle, narrowed) in vents {
    vent = fixtures.line(grid.cell_at_clamped(Point.polar(99.0, F64(angle))), at(0))
    die.engrave(vent, :wide)
    die.engrave(vent[..narrowed % 8], :narrow)
  }

  warmed_at: Int? = warming.map(tick => Int(tick % 100))
  cast = Casting(die, Blob { cells, heat: heat % 100 }, warmed_at: warmed_at)
  for tick in 1..=cast.last_tick() {
    (before, after) = (drops_at(cast, tick - 1), drops_at(cast, tick))
    for outlet in grid.rim_cells {
      growth = radius_outside(outlet, after) - radius_outside(outlet, before)
      was_molten =
        cast.arrivals[outlet] is some(came) and came.tick < tick <= came.sets_at(warmed_at)
      expect growth == 0.0 or (growth > 0.0 and was_molten)
    }

    // A drop stops growing at 1.9 cells, so that it fits the picture.
    if after.all(drop => drop.radius < 1.9) {
      volume = after.sum(drop => pi * drop.radius * drop.radius * drop.radius)
      expect volume.is_near(F64(cast.tallies[tick].spilled), 1e-6)
    }
  }
}
