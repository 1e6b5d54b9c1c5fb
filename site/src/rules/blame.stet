// Finds what's to blame for each cell of the crest that a pour left empty.
import ./die { Die }
import ./entries { Arrival }
import ./flood
import ./grid { Cell, cell_count }
import ./pour { Blob, Pour }

// Why a cell of the crest stayed empty.
pub table Flaw | words: Str {
  no_runner    | "had no runner"
  trapped_air  | "its air had no way out"
  ran_out      | "the wax ran out"
  too_cold     | "the wax set too soon"
}

// `pour` is over, and `ran_out_at` is the first tick that left no wax in its blob.
pub fn find_flaws(
  pour: Pour,
  warmed_at: Int?,
  arrivals: [Arrival?],
  ran_out_at: Int?,
) -> Map<Cell, Flaw> {
  require arrivals.size == cell_count
  claim every cell: Cell {
    result.has(cell) == (pour.die.cuts[cell] == :hollow and arrivals[cell] is none)
  }

  joined = pour.die.joined_to_well()
  vented = pour.vented()
  var fronts = List<Cell>(), last_due = List<Cell>()
  if ran_out_at is some(tick) {
    fronts = live_fronts(pour.die, warmed_at, arrivals, tick)
    last_due = cells_due_at(pour.die, pour.blob, warmed_at, tick)
  }

  starved = flood.spread(pour.air(), flood.flags(fronts + last_due))
  empty = pour.die.cells_of(:hollow).filter(cell => arrivals[cell] is none)
  Map.of(
    empty,
    cell => (cell, diagnose(joined[cell], last_due.has(cell), vented[cell], starved[cell])),
  )
}

// The last of the blob can shut in a cell that it missed, but no vent would have helped that.
table diagnose(is_joined: Bool, was_missed: Bool, is_vented: Bool, is_starved: Bool) -> Flaw {
  false | _     | _     | _     => :no_runner
  true  | true  | _     | _     => :ran_out
  true  | false | false | _     => :trapped_air
  true  | false | true  | true  => :ran_out
  true  | false | true  | false => :too_cold
}

// The cells whose turn it was to fill at this tick, whether or not there was wax for them. The
// record has only those that got some, and noting the rest at every tick would slow every pour. So
// this pours the die again, just as `Casting.new` does, and stops short of that tick's step.
fn cells_due_at(die: Die, blob: Blob, warmed_at: Int?, tick: Int) -> List<Cell> {
  var pour = Pour(die, blob)
  for _ in 1..tick {
    pour.warm_if_due(warmed_at)
    pour.step()
  }

  pour.warm_if_due(warmed_at)
  heats = pour.arrivals()
  grid.cells_where(cell => heats[cell] > 0)
}

// The cells that had wax beside them, at this tick, that was still hot enough to enter, or that a
// later warming made so.
fn live_fronts(die: Die, warmed_at: Int?, arrivals: [Arrival?], tick: Int) -> List<Cell> {
  grid.cells_where(cell => grid.neighbors(cell).any(next => {
    arrivals[next] is some(arrival) and arrival.sets_at(warmed_at) - tick > die.cuts[cell].chill
  }))
}
