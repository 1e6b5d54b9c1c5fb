// The checklist never asks for a runner or a vent that the wax could do without.
import ./casting { Casting }
import ./casting_spec { leads_to, readied }
import ./checklist { DeadEnd }
import ./grid { Cell, are_adjacent, cell_count }
import ./master { Plan }
import ./pour { Pour }

pub proof fn only_a_joined_hollow_gets_wax(cast: Casting, hollow: [Cell]) {
  require every cell in hollow { cast.die.cuts[cell] == :hollow }
  claim if checklist.readiness(cast.die, hollow) returns said and said != :joined {
    every cell in hollow { cast.arrivals[cell] is none }
  }

  wax_keeps_to_what_is_joined(cast, cast.moments.size - 1)
  if checklist.dead_end_around(hollow, cast.die) is some(part) {
    a_dead_end_stays_empty(cast, part, cast.moments.size - 1)
  }
}

proof fn wax_keeps_to_what_is_joined(cast: Casting, tick: Size) {
  require tick < cast.moments.size
  claim every cell in 0..cell_count {
    if cast.moments[tick].wax[cell] != :empty {
      cast.die.cuts[cell] != :metal and cast.die.joined_to_well()[cell]
    }
  }

  if tick > 0 {
    wax_keeps_to_what_is_joined(cast, tick - 1)
    prove leads_to(cast.moments[tick - 1], cast.moments[tick], cast.warmed_at)
    before = readied(cast.moments[tick - 1], cast.warmed_at)
    prove every cell in 0..cell_count {
      if before.touches_molten(cell) and before.holds_air(cell) { cast.die.joined_to_well()[cell] }
    }
  }
}

// Until wax is in its mouth there's none to feed it, and from then on it's a pocket.
proof fn a_dead_end_stays_empty(cast: Casting, part: DeadEnd, tick: Size) {
  require tick < cast.moments.size and part.is_in(cast.die)
  claim every cell in 0..cell_count {
    if part.inside[cell] { cast.moments[tick].wax[cell] == :empty }
  }

  if tick > 0 {
    a_dead_end_stays_empty(cast, part, tick - 1)
    wax_keeps_to_what_is_joined(cast, tick - 1)
    the_well_fills_at_once(cast, tick - 1)
    prove leads_to(cast.moments[tick - 1], cast.moments[tick], cast.warmed_at)
    before = readied(cast.moments[tick - 1], cast.warmed_at)
    if every cell in part.mouth { before.wax[cell] != :empty } {
      prove before.is_pocket(part.inside)
    } else if before.left_over > 0 {
      prove every cell in part.mouth { cell == cast.die.gate or before.wax[cell] == :empty }
      prove every cell in 0..cell_count {
        if before.wax[cell] != :empty {
          cast.die.cuts[cell] != :metal
            and not part.inside[cell]
            and (cell == cast.die.gate or not part.mouth.has(cell))
        }
      }

      prove every cell in 0..cell_count {
        every next in 0..cell_count {
          if part.inside[cell] and are_adjacent(cell, next) {
            next != cast.die.gate and before.wax[next] == :empty
          }
        }
      }
    }
  }
}

spec fn has_only_gate_filled(moment: Pour) -> Bool {
  every cell in 0..cell_count { cell == moment.die.gate or moment.wax[cell] == :empty }
}

spec fn has_well_filled(moment: Pour) -> Bool {
  every cell, cut in moment.die.cuts {
    if cut == :well { moment.wax[cell] != :empty }
  }
}

// So the well can't feed a hollow by one of its cells, and vent it by another.
proof fn the_well_fills_at_once(cast: Casting, tick: Size) {
  require tick < cast.moments.size

  spec moment = cast.moments[tick]
  claim has_only_gate_filled(moment) or has_well_filled(moment) or moment.left_over == 0

  if tick > 0 {
    the_well_fills_at_once(cast, tick - 1)
    prove leads_to(cast.moments[tick - 1], moment, cast.warmed_at)
    before = readied(cast.moments[tick - 1], cast.warmed_at)
    if has_only_gate_filled(before) { the_well_shares_its_air(before) }
  }
}

proof fn the_well_shares_its_air(moment: Pour) {
  require has_only_gate_filled(moment)
  claim every one in 0..cell_count {
    every other in 0..cell_count {
      if are_adjacent(moment.die.gate, one) and are_adjacent(moment.die.gate, other) {
        moment.vented()[one] == moment.vented()[other]
      }
    }
  }

  // The six cells round the gate make a ring, in which each touches the next.
  gate = moment.die.gate
  neighbors_share_air(moment, gate + grid.offsets[0], gate + grid.offsets[1])
  neighbors_share_air(moment, gate + grid.offsets[1], gate + grid.offsets[2])
  neighbors_share_air(moment, gate + grid.offsets[2], gate + grid.offsets[3])
  neighbors_share_air(moment, gate + grid.offsets[3], gate + grid.offsets[4])
  neighbors_share_air(moment, gate + grid.offsets[4], gate + grid.offsets[5])
  neighbors_share_air(moment, gate + grid.offsets[5], gate + grid.offsets[0])
}

proof fn neighbors_share_air(moment: Pour, one: Int, other: Int) {
  require are_adjacent(one, other)
  claim if moment.holds_air(one) and moment.holds_air(other) {
    moment.vented()[one] == moment.vented()[other]
  }
}

// So the checklist passes every hollow of a Hint's plan.
pub proof fn a_plan_has_every_hollow_joined(plan: Plan, hollow: [Cell]) {
  require hollow.size > 0 and every cell in hollow { plan.die.cuts[cell] == :hollow }
  claim if checklist.readiness(plan.die, hollow) returns said { said == :joined }

  only_a_joined_hollow_gets_wax(Casting(plan.die, plan.blob), hollow)
}
