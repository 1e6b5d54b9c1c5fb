// A pour that has been run to its end and recorded, so that it can be replayed and judged.
import ./blame { Flaw }
import ./casting_spec { is_pour_so_far, is_whole_pour, records_cells, records_tallies, warmth_by }
import ./die { Die }
import ./entries { Arrival, Tally, tally_of }
import ./grid { Cell, cell_count }
import ./pour { Blob, Pour, warmth }

pub type Casting {
  pub readonly die: Die,
  pub readonly blob: Blob,
  // The die was warmed between this tick and the next, so this tick's record is from before that.
  pub readonly warmed_at: Int?,
  pub readonly arrivals: List<Arrival?>,
  // There's one for each tick, and the first is from before the pour.
  pub readonly tallies: List<Tally>,
  pub readonly flaws: Map<Cell, Flaw>,
  // The whole pour at each tick. Only proofs can read this, so it's never really kept.
  pub readonly moments: ProofOnly<List<Pour>>,
}
  claim is_whole_pour(@moments, @die, @blob, @warmed_at)
  claim every moment in @moments { moment.die == @die and moment.blob == @blob }
  // At every tick, the record has each cell and each figure just as the pour had it.
  claim records_cells(@arrivals, @warmed_at, @moments)
  claim records_tallies(@tallies, @moments)
  // The flaws are all of the crest's empty cells, and no others.
  claim every cell: Cell {
    @flaws.has(cell) == (@die.cuts[cell] == :hollow and @arrivals[cell] is none)
  }

pub fn Casting.new(die: Die, blob: Blob, warmed_at: Int? = none) -> Casting {
  claim result.die == die and result.blob == blob and result.warmed_at == warmed_at

  // Every pour ends, by the time that the blob's heat and any warmth are spent.
  claim terminates
  claim 0 < result.last_tick() <= blob.heat + 1 + warmth_by(result.last_tick(), warmed_at)

  var pour = Pour(die, blob)
  var arrivals: List<Arrival?> = List.filled(cell_count, none)
  var tallies: List<Tally> = [tally_of(pour)]
  spec var moments: List<Pour> = [pour]
  while not pour.is_over() {
    // No wax is hotter than the blob would be by now, so all of it sets in the end.
    decreases blob.heat + warmth + 1 - pour.tick
    invariant every wax in pour.wax {
      if wax is :molten(heat) {
        heat > 0 and pour.tick + heat <= blob.heat + warmth_by(pour.tick, warmed_at)
      }
    }

    invariant moments.size == pour.tick + 1 and moments[pour.tick] == pour
    invariant is_pour_so_far(moments, die, blob, warmed_at)

    // The record keeps up with the pour.
    invariant records_cells(arrivals, warmed_at, moments) and records_tallies(tallies, moments)

    pour.warm_if_due(warmed_at)
    pour.step()
    spec moments = moments + [pour]
    tallies.push(tally_of(pour))
    note_arrivals(pour, edit arrivals)
  }

  ran_out_at = tallies.find_where(tally => tally.left_over == 0)
  flaws = blame.find_flaws(pour, warmed_at, arrivals, ran_out_at)
  Casting { die, blob, warmed_at, arrivals, tallies, flaws, moments: proof_only(moments) }
}

fn note_arrivals(pour: Pour, edit arrivals: List<Arrival?>) {
  require arrivals.size == cell_count
  claim arrivals.size == cell_count
  claim every cell in 0..cell_count {
    if old arrivals[cell] is none and pour.wax[cell] is :molten(heat) {
      arrivals[cell] == Arrival { tick: pour.tick, heat }
    } else {
      arrivals[cell] == old arrivals[cell]
    }
  }

  for cell, wax in pour.wax {
    if wax is :molten(heat) and arrivals[cell] is none {
      arrivals[cell] = Arrival { tick: pour.tick, heat }
    }
  }
}

pub spec fn Casting.is_full(self) -> Bool {
  every cell in 0..cell_count {
    if @die.cuts[cell] == :hollow { @arrivals[cell] is not none }
  }
}

pub fn Casting.last_tick(self) -> Int { @tallies.size - 1 }

// How the wax came to a cell, if it has come by this tick.
pub fn Casting.arrival_by(self, cell: Cell, tick: Int) -> read Arrival? {
  if @arrivals[cell] is some(came) and came.tick <= tick { came } else { none }
}

pub fn Casting.has_wax(self, cell: Cell, tick: Int) -> Bool { @arrival_by(cell, tick) is not none }

pub fn Casting.is_trial(self) -> Bool { @warmed_at is not none }

// A pour is warmed only once, and only while there's molten wax to take the warmth.
pub fn Casting.can_warm(self, tick: Int) -> Bool {
  require 0 <= tick <= @last_tick()
  claim result == (@warmed_at is none and any wax in @moments[tick].wax { wax is :molten(_) })

  not @is_trial() and @tallies[tick].in_seal > 0 and tick < @last_tick()
}

// After this tick no wax moves, and it only cools.
pub fn Casting.stills_at(self) -> Int {
  @tallies.partition_point(tally => tally.left_over > @tallies[@last_tick()].left_over)
}
