// A pour that has been run to its end and recorded, so that it can be replayed and judged.
import ./die { Die }
import ./flood
import ./grid { Cell, cell_count }
import ./pour { Blob, Pour, Wax, warmth }

// Where the blob's wax is at one moment.
pub type Tally {
  pub readonly poured: Int,
  pub readonly in_seal: Int,
  pub readonly spilled: Int,
  pub readonly left_over: Int,
}
  claim @poured == @in_seal + @spilled + @left_over

// When the wax came to a cell, and how hot it was.
pub data Arrival { tick: Int, heat: Int }

// Molten wax loses a degree at each tick. Wax that came after the warming brought its share of that
// in with it.
pub fn Arrival.sets_at(self, warmed_at: Int?) -> Int {
  unwarmed = @tick + @heat
  if warmed_at is some(tick) and @tick <= tick < unwarmed { unwarmed + warmth } else { unwarmed }
}

// Why a cell of the crest stayed empty.
pub table Flaw | words: Str {
  no_runner    | "had no runner"
  trapped_air  | "its air had no way out"
  ran_out      | "the wax ran out"
  too_cold     | "the wax set too soon"
}

pub type Casting {
  pub readonly die: Die,
  pub readonly blob: Blob,
  // The die was warmed between this tick and the next, so this tick's record is from before that.
  pub readonly warmed_at: Int?,
  pub readonly arrivals: List<Arrival?>,
  // There's one for each tick, and the first is from before the pour.
  pub readonly tallies: List<Tally>,
  pub readonly flaws: Map<Cell, Flaw>,
  // The whole pour at each tick. Only proofs can read this, so it's never really kept.
  pub readonly moments: ProofOnly<List<Pour>>,
}
  claim is_whole_pour(@moments, @die, @blob, @warmed_at)
  claim every moment in @moments { moment.die == @die and moment.blob == @blob }
  // At every tick, the record has each cell and each figure just as the pour had it.
  claim records_cells(@arrivals, @warmed_at, @moments)
  claim records_tallies(@tallies, @moments)
  // The flaws are all of the crest's empty cells, and no others.
  claim every cell: Cell {
    @flaws.has(cell) == (@die.cuts[cell] == :hollow and @arrivals[cell] is none)
  }

// It starts with this die and blob, goes a step at a time, and stops as soon as it's over.
pub spec fn is_whole_pour(moments: [Pour], die: Die, blob: Blob, warmed_at: Int?) -> Bool {
  moments.size > 0
    and moments[moments.size - 1].is_over()
    and is_pour_so_far(moments, die, blob, warmed_at)
}

pub spec fn is_pour_so_far(moments: [Pour], die: Die, blob: Blob, warmed_at: Int?) -> Bool {
  moments.size > 0
    and moments[0] == Pour(die, blob)
    and every tick in 1..moments.size { leads_to(moments[tick - 1], moments[tick], warmed_at) }
}

pub spec fn leads_to(before: Pour, after: Pour, warmed_at: Int?) -> Bool {
  not before.is_over()
    and readied(before, warmed_at) returns _
    and stepped(readied(before, warmed_at)) returns _
    and after == stepped(readied(before, warmed_at))
}

// A claim can't call `step` itself, since that edits its pour.
pub fn stepped(before: Pour) -> Pour {
  var after = before
  after.step()
  after
}

// Nor can it call `warm_if_due`.
pub fn readied(before: Pour, warmed_at: Int?) -> Pour {
  var after = before
  warm_if_due(edit after, warmed_at)
  after
}

fn warm_if_due(edit pour: Pour, warmed_at: Int?) {
  if warmed_at == pour.tick { pour.warm() }
}

pub spec fn records_cells(arrivals: [Arrival?], warmed_at: Int?, moments: [Pour]) -> Bool {
  arrivals.size == cell_count
    and (every arrival in arrivals {
      if arrival is some(came) { 0 < came.tick < moments.size and came.heat > 0 }
    })
    and every tick, moment in moments {
      every cell in 0..cell_count { shows(arrivals[cell], warmed_at, tick, moment.wax[cell]) }
    }
}

// How a cell's arrival is read, to tell what the cell held at a tick.
pub spec fn shows(arrival: Arrival?, warmed_at: Int?, tick: Int, wax: Wax) -> Bool {
  came = arrival else return wax == :empty
  was_warmed = warmed_at is some(at) and at < tick and came.tick <= at < came.tick + came.heat
  heat_left = came.heat - (tick - came.tick) + if was_warmed { warmth } else { 0 }
  match wax {
    :empty => tick < came.tick
    :molten(heat) => came.tick <= tick and heat > 0 and heat == heat_left
    :set => heat_left <= 0
  }
}

pub spec fn records_tallies(tallies: [Tally], moments: [Pour]) -> Bool {
  tallies.size == moments.size and every tick, moment in moments {
    tallies[tick].poured == moment.blob.cells
      and tallies[tick].spilled == moment.spilled
      and tallies[tick].left_over == moment.left_over
  }
}

// The degrees that warming has added to the pour by this tick.
pub spec fn warmth_by(tick: Int, warmed_at: Int?) -> Int {
  if warmed_at is some(at) and at < tick { warmth } else { 0 }
}

pub fn Casting.new(die: Die, blob: Blob, warmed_at: Int? = none) -> Casting {
  claim result.die == die and result.blob == blob and result.warmed_at == warmed_at

  // Every pour ends, by the time that the blob's heat and any warmth are spent.
  claim terminates
  claim 0 < result.last_tick() <= blob.heat + 1 + warmth_by(result.last_tick(), warmed_at)

  var pour = Pour(die, blob)
  var arrivals: List<Arrival?> = List.filled(cell_count, none)
  var tallies: List<Tally> = [tally_of(pour)]
  spec var moments: List<Pour> = [pour]
  while not pour.is_over() {
    // No wax is hotter than the blob would be by now, so all of it sets in the end.
    decreases blob.heat + warmth + 1 - pour.tick
    invariant every wax in pour.wax {
      if wax is :molten(heat) {
        heat > 0 and pour.tick + heat <= blob.heat + warmth_by(pour.tick, warmed_at)
      }
    }

    invariant moments.size == pour.tick + 1 and moments[pour.tick] == pour
    invariant is_pour_so_far(moments, die, blob, warmed_at)

    // The record keeps up with the pour.
    invariant records_cells(arrivals, warmed_at, moments) and records_tallies(tallies, moments)

    warm_if_due(edit pour, warmed_at)
    pour.step()
    spec moments = moments + [pour]
    tallies.push(tally_of(pour))
    note_arrivals(pour, edit arrivals)
  }

  ran_out_at = tallies.find_where(tally => tally.left_over == 0)
  flaws = find_flaws(pour, warmed_at, arrivals, ran_out_at)
  Casting { die, blob, warmed_at, arrivals, tallies, flaws, moments: proof_only(moments) }
}

fn note_arrivals(pour: Pour, edit arrivals: List<Arrival?>) {
  require arrivals.size == cell_count
  claim arrivals.size == cell_count
  claim every cell in 0..cell_count {
    if old arrivals[cell] is none and pour.wax[cell] is :molten(heat) {
      arrivals[cell] == Arrival { tick: pour.tick, heat }
    } else {
      arrivals[cell] == old arrivals[cell]
    }
  }

  for cell, wax in pour.wax {
    if wax is :molten(heat) and arrivals[cell] is none {
      arrivals[cell] = Arrival { tick: pour.tick, heat }
    }
  }
}

fn tally_of(pour: Pour) -> Tally {
  Tally {
    poured: pour.blob.cells,
    in_seal: pour.in_seal(),
    spilled: pour.spilled,
    left_over: pour.left_over,
  }
}

fn find_flaws(
  pour: Pour,
  warmed_at: Int?,
  arrivals: [Arrival?],
  ran_out_at: Int?,
) -> Map<Cell, Flaw> {
  require arrivals.size == cell_count
  claim every cell: Cell {
    result.has(cell) == (pour.die.cuts[cell] == :hollow and arrivals[cell] is none)
  }

  joined = pour.die.joined_to_well()
  vented = pour.vented()
  fronts = if ran_out_at is some(tick) {
    live_fronts(pour.die, warmed_at, arrivals, tick)
  } else {
    []
  }

  last_due = if ran_out_at is some(tick) {
    cells_due_at(pour.die, pour.blob, warmed_at, tick)
  } else {
    []
  }

  starved = flood.spread(pour.air(), flood.flags(fronts + last_due))
  empty = pour.die.cells_of(:hollow).filter(cell => arrivals[cell] is none)
  Map.of(
    empty,
    cell => (cell, diagnose(joined[cell], last_due.has(cell), vented[cell], starved[cell])),
  )
}

// The last of the blob can shut in a cell that it missed, but no vent would have helped that.
table diagnose(is_joined: Bool, was_missed: Bool, is_vented: Bool, is_starved: Bool) -> Flaw {
  false | _     | _     | _     => :no_runner
  true  | true  | _     | _     => :ran_out
  true  | false | false | _     => :trapped_air
  true  | false | true  | true  => :ran_out
  true  | false | true  | false => :too_cold
}

// The cells whose turn it was to fill at this tick, whether or not there was wax for them.
fn cells_due_at(die: Die, blob: Blob, warmed_at: Int?, tick: Int) -> List<Cell> {
  var pour = Pour(die, blob)
  for _ in 1..tick {
    pour.step()
    warm_if_due(edit pour, warmed_at)
  }

  heats = pour.arrivals()
  grid.cells_where(cell => heats[cell] > 0)
}

// The cells that had wax beside them, at this tick, that was still hot enough to enter, or that a
// later warming made so.
fn live_fronts(die: Die, warmed_at: Int?, arrivals: [Arrival?], tick: Int) -> List<Cell> {
  grid.cells_where(cell => grid.neighbors(cell).any(next => {
    arrivals[next] is some(arrival) and arrival.sets_at(warmed_at) - tick > die.cuts[cell].chill
  }))
}

pub spec fn Casting.is_full(self) -> Bool {
  every cell in 0..cell_count {
    if @die.cuts[cell] == :hollow { @arrivals[cell] is not none }
  }
}

pub fn Casting.last_tick(self) -> Int { @tallies.size - 1 }

// How the wax came to a cell, if it has come by this tick.
pub fn Casting.arrival_by(self, cell: Cell, tick: Int) -> read Arrival? {
  if @arrivals[cell] is some(came) and came.tick <= tick { came } else { none }
}

pub fn Casting.has_wax(self, cell: Cell, tick: Int) -> Bool { @arrival_by(cell, tick) is not none }

pub fn Casting.is_trial(self) -> Bool { @warmed_at is not none }

// A pour is warmed only once, and only while there's molten wax to take the warmth.
pub fn Casting.can_warm(self, tick: Int) -> Bool {
  require 0 <= tick <= @last_tick()
  claim result == (@warmed_at is none and any wax in @moments[tick].wax { wax is :molten(_) })

  not @is_trial() and @tallies[tick].in_seal > 0 and tick < @last_tick()
}

// After this tick no wax moves, and it only cools.
pub fn Casting.stills_at(self) -> Int {
  @tallies.partition_point(tally => tally.left_over > @tallies[@last_tick()].left_over)
}
