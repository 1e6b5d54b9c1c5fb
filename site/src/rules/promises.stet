// The brief's three rules, as they hold of the record that the page draws and judges. They're
// worded by that record alone, and the pour comes into only their proofs.
import ./casting { Casting }
import ./grid { Cell, are_adjacent, cell_count }

pub spec fn holds_air(cast: Casting, cell: Cell, tick: Int) -> Bool {
  cast.die.cuts[cell] != :metal and not (cast.arrivals[cell] is some(came) and came.tick <= tick)
}

pub spec fn is_molten(cast: Casting, cell: Cell, tick: Int) -> Bool {
  cast.arrivals[cell] is some(came) and came.tick <= tick < came.sets_at(cast.warmed_at)
}

// The ledger adds up to the blob, and its wax "in the seal" is the cells that are shown filled.
pub proof fn wax_is_accounted_for(cast: Casting, tick: Size) {
  require tick < cast.tallies.size

  spec tally = cast.tallies[tick]
  claim tally.poured == cast.blob.cells
  claim tally.poured == tally.in_seal + tally.spilled + tally.left_over
  claim tally.spilled >= 0 and tally.left_over >= 0
  claim tally.in_seal == cast.arrivals.count(it => it is some(came) and came.tick <= tick)
}

// Air that's shut in at any tick, away from the rim, gets no wax then or later.
pub proof fn a_pocket_never_fills(cast: Casting, pocket: [Bool], tick: Size) {
  require tick < cast.tallies.size and pocket.size == cell_count
  require every cell in 0..cell_count {
    if pocket[cell] {
      holds_air(cast, cell, tick) and not grid.rim[cell] and every next in 0..cell_count {
        if are_adjacent(cell, next) and holds_air(cast, next, tick) { pocket[next] }
      }
    }
  }

  claim every cell in 0..cell_count {
    if pocket[cell] { cast.arrivals[cell] is none }
  }

  stays_a_pocket(cast, pocket, tick, cast.moments.size - 1)
}

// Wax enters a cell only from one beside it that was molten, and that stays so for as long as it
// does. Going back from cell to cell, then, all molten wax has a molten path to the gate.
pub proof fn nothing_flows_through_set_wax(cast: Casting, cell: Cell) {
  claim if cell != cast.die.gate and cast.arrivals[cell] is some(came) {
    any feeder in 0..cell_count {
      are_adjacent(cell, feeder)
        and is_molten(cast, feeder, came.tick - 1)
        and is_molten(cast, feeder, came.sets_at(cast.warmed_at) - 1)
    }
  }

  if cast.arrivals[cell] is some(came) {
    (before, after) = (cast.moments[came.tick - 1], cast.moments[came.tick])
    prove casting.leads_to(before, after, cast.warmed_at)
    prove before.is_fed_with(cell, came.heat + cast.die.cuts[cell].chill)
    molten_as_shown(cast, came.tick - 1)
  }
}

pub proof fn set_wax_never_spills(cast: Casting, tick: Size) {
  require tick + 1 < cast.tallies.size
  claim cast.tallies[tick + 1].spilled == cast.tallies[tick].spilled
    or any cell in grid.rim_cells { is_molten(cast, cell, tick) }

  prove casting.leads_to(cast.moments[tick], cast.moments[tick + 1], cast.warmed_at)
}

// No seal is judged while some of its wax could still move.
pub proof fn all_wax_has_set_by_the_end(cast: Casting) {
  claim every arrival in cast.arrivals {
    if arrival is some(came) { came.sets_at(cast.warmed_at) < cast.tallies.size }
  }
}

proof fn molten_as_shown(cast: Casting, tick: Size) {
  require tick < cast.moments.size
  claim every cell in 0..cell_count {
    if cast.moments[tick].wax[cell] is :molten(heat) {
      cast.arrivals[cell] is some(came)
        and came.tick <= tick
        and heat > 0
        and came.tick + came.heat == tick + heat
    }
  }
}

proof fn stays_a_pocket(cast: Casting, pocket: [Bool], from: Size, to: Size) {
  require from <= to < cast.moments.size and cast.moments[from].is_pocket(pocket)
  claim cast.moments[to].is_pocket(pocket)

  if from < to { stays_a_pocket(cast, pocket, from, to - 1) }
}
