// What it means for a casting's record to be true to its pour. Only claims and proofs use this, and
// it checks casting.stet by being separate from it, so don't merge the two.
import ./die { Die }
import ./entries { Arrival, Tally }
import ./grid { cell_count }
import ./pour { Blob, Pour, Wax, warmth }

// It starts with this die and blob, goes a step at a time, and stops as soon as it's over.
pub spec fn is_whole_pour(moments: [Pour], die: Die, blob: Blob, warmed_at: Int?) -> Bool {
  moments.size > 0
    and moments[moments.size - 1].is_over()
    and is_pour_so_far(moments, die, blob, warmed_at)
}

pub spec fn is_pour_so_far(moments: [Pour], die: Die, blob: Blob, warmed_at: Int?) -> Bool {
  moments.size > 0
    and moments[0] == Pour(die, blob)
    and every tick in 1..moments.size { leads_to(moments[tick - 1], moments[tick], warmed_at) }
}

pub spec fn leads_to(before: Pour, after: Pour, warmed_at: Int?) -> Bool {
  not before.is_over()
    and readied(before, warmed_at) returns _
    and stepped(readied(before, warmed_at)) returns _
    and after == stepped(readied(before, warmed_at))
}

// A claim can't call `step` itself, since that edits its pour.
pub fn stepped(before: Pour) -> Pour {
  var after = before
  after.step()
  after
}

// Nor can it call `warm_if_due`.
pub fn readied(before: Pour, warmed_at: Int?) -> Pour {
  var after = before
  after.warm_if_due(warmed_at)
  after
}

pub spec fn records_cells(arrivals: [Arrival?], warmed_at: Int?, moments: [Pour]) -> Bool {
  arrivals.size == cell_count
    and (every arrival in arrivals {
      if arrival is some(came) { 0 < came.tick < moments.size and came.heat > 0 }
    })
    and every tick, moment in moments {
      every cell in 0..cell_count { shows(arrivals[cell], warmed_at, tick, moment.wax[cell]) }
    }
}

// How a cell's arrival is read, to tell what the cell held at a tick.
pub spec fn shows(arrival: Arrival?, warmed_at: Int?, tick: Int, wax: Wax) -> Bool {
  came = arrival else return wax == :empty
  was_warmed = warmed_at is some(at) and at < tick and came.tick <= at < came.tick + came.heat
  heat_left = came.heat - (tick - came.tick) + if was_warmed { warmth } else { 0 }
  match wax {
    :empty => tick < came.tick
    :molten(heat) => came.tick <= tick and heat > 0 and heat == heat_left
    :set => heat_left <= 0
  }
}

pub spec fn records_tallies(tallies: [Tally], moments: [Pour]) -> Bool {
  tallies.size == moments.size and every tick, moment in moments {
    tallies[tick].poured == moment.blob.cells
      and tallies[tick].spilled == moment.spilled
      and tallies[tick].left_over == moment.left_over
  }
}

// The degrees that warming has added to the pour by this tick.
pub spec fn warmth_by(tick: Int, warmed_at: Int?) -> Int {
  if warmed_at is some(at) and at < tick { warmth } else { 0 }
}
