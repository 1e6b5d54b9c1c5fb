// The brief's three rules, as they hold of the record that the page draws and judges. They're
// worded by that record alone, and the pour comes into only their proofs.
import ./casting { Casting }
import ./casting_spec { leads_to, readied }
import ./grid { Cell, are_adjacent, cell_count }
import ./pour

pub spec fn holds_air(cast: Casting, cell: Cell, tick: Int) -> Bool {
  cast.die.cuts[cell] != :metal and not (cast.arrivals[cell] is some(came) and came.tick <= tick)
}

pub spec fn is_molten(cast: Casting, cell: Cell, tick: Int) -> Bool {
  cast.arrivals[cell] is some(came) and came.tick <= tick < came.sets_at(cast.warmed_at)
}

// The ledger adds up to the blob, and its wax "in the seal" is the cells that are shown filled.
pub proof fn wax_is_accounted_for(cast: Casting, tick: Size) {
  require tick < cast.tallies.size

  spec tally = cast.tallies[tick]
  claim tally.poured == cast.blob.cells
  claim tally.poured == tally.in_seal + tally.spilled + tally.left_over
  claim tally.spilled >= 0 and tally.left_over >= 0
  claim tally.in_seal == cast.arrivals.count(it => it is some(came) and came.tick <= tick)
}

// Air that's shut in at any tick, away from the rim, gets no wax then or later.
pub proof fn a_pocket_never_fills(cast: Casting, pocket: [Bool], tick: Size) {
  require tick < cast.tallies.size and pocket.size == cell_count
  require every cell in 0..cell_count {
    if pocket[cell] {
      holds_air(cast, cell, tick) and not grid.rim[cell] and every next in 0..cell_count {
        if are_adjacent(cell, next) and holds_air(cast, next, tick) { pocket[next] }
      }
    }
  }

  claim every cell in 0..cell_count {
    if pocket[cell] { cast.arrivals[cell] is none }
  }

  stays_a_pocket(cast, pocket, tick, cast.moments.size - 1)
}

// Wax enters a cell only from one beside it that was molten, and that stays so for as long as it
// does. Going back from cell to cell, then, all molten wax has a molten path to the gate.
pub proof fn nothing_flows_through_set_wax(cast: Casting, cell: Cell) {
  claim if cell != cast.die.gate and cast.arrivals[cell] is some(came) {
    any feeder in 0..cell_count {
      are_adjacent(cell, feeder)
        and is_molten(cast, feeder, came.tick - 1)
        and is_molten(cast, feeder, came.sets_at(cast.warmed_at) - 1)
    }
  }

  if cast.arrivals[cell] is some(came) {
    (before, after) = (cast.moments[came.tick - 1], cast.moments[came.tick])
    prove leads_to(before, after, cast.warmed_at)
    prove readied(before, cast.warmed_at).is_fed_with(cell, came.heat + cast.die.cuts[cell].chill)
    molten_as_shown(cast, came.tick - 1)
  }
}

pub proof fn set_wax_never_spills(cast: Casting, tick: Size) {
  require tick + 1 < cast.tallies.size
  claim cast.tallies[tick + 1].spilled == cast.tallies[tick].spilled
    or any cell in grid.rim_cells { is_molten(cast, cell, tick) }

  prove leads_to(cast.moments[tick], cast.moments[tick + 1], cast.warmed_at)
}

// No seal is judged while some of its wax could still move.
pub proof fn all_wax_has_set_by_the_end(cast: Casting) {
  claim every arrival in cast.arrivals {
    if arrival is some(came) { came.sets_at(cast.warmed_at) < cast.tallies.size }
  }
}

// What the promises here call molten is just what the pour had molten, warmed or not.
pub proof fn is_molten_just_as_poured(cast: Casting, cell: Cell, tick: Size) {
  require tick < cast.tallies.size
  claim is_molten(cast, cell, tick) == (cast.moments[tick].wax[cell] is :molten(_))
}

// Warming melts nothing. Wax that has set by one tick is still set at every later one.
pub proof fn set_wax_stays_set(cast: Casting, cell: Cell, tick: Size, later: Size) {
  require tick <= later < cast.tallies.size
  claim if cast.moments[tick].wax[cell] == :set { cast.moments[later].wax[cell] == :set }
}

// Up to the tick of its warming, a pour has every cell and figure that the unwarmed one has.
pub proof fn warming_leaves_the_past_alone(plain: Casting, warmed: Casting, tick: Size) {
  require plain.die == warmed.die and plain.blob == warmed.blob
  require plain.warmed_at is none and warmed.warmed_at is some(at) and tick <= at
  require tick < plain.tallies.size
  claim tick < warmed.tallies.size and warmed.moments[tick] == plain.moments[tick]
  claim warmed.tallies[tick] == plain.tallies[tick]

  if tick > 0 {
    warming_leaves_the_past_alone(plain, warmed, tick - 1)
    ticks_count_up(warmed, tick - 1)
    prove leads_to(plain.moments[tick - 1], plain.moments[tick], none)
    prove leads_to(warmed.moments[tick - 1], warmed.moments[tick], warmed.warmed_at)
  }
}

proof fn ticks_count_up(cast: Casting, tick: Size) {
  require tick < cast.moments.size
  claim cast.moments[tick].tick == tick

  if tick > 0 { ticks_count_up(cast, tick - 1) }
}

// The degrees that wax with this heat at this tick will get from a later warming.
spec fn warmth_to_come(cast: Casting, tick: Int, heat: Int) -> Int {
  if cast.warmed_at is some(at) and tick < at < tick + heat { pour.warmth } else { 0 }
}

proof fn molten_as_shown(cast: Casting, tick: Size) {
  require tick + 1 < cast.moments.size
  claim every cell in 0..cell_count {
    if readied(cast.moments[tick], cast.warmed_at).wax[cell] is :molten(heat) {
      cast.arrivals[cell] is some(came)
        and came.tick <= tick
        and heat > 0
        and came.sets_at(cast.warmed_at) == tick + heat + warmth_to_come(cast, tick, heat)
    }
  }

  ticks_count_up(cast, tick)
}

proof fn stays_a_pocket(cast: Casting, pocket: [Bool], from: Size, to: Size) {
  require from <= to < cast.moments.size and cast.moments[from].is_pocket(pocket)
  claim cast.moments[to].is_pocket(pocket)

  if from < to {
    stays_a_pocket(cast, pocket, from, to - 1)
    prove leads_to(cast.moments[to - 1], cast.moments[to], cast.warmed_at)
  }
}
