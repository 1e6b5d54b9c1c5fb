// A pour that has been run to its end and recorded, so that it can be replayed and judged.
import ./die { Die }
import ./flood
import ./grid { Cell, cell_count }
import ./pour { Blob, Pour }

// Where the blob's wax is at one moment.
pub type Tally {
  pub readonly poured: Int,
  pub readonly in_seal: Int,
  pub readonly spilled: Int,
  pub readonly left_over: Int,
}
  claim @poured == @in_seal + @spilled + @left_over

// When the wax came to a cell, and how hot it was.
pub data Arrival { tick: Int, heat: Int }

// Molten wax loses a degree at each tick.
pub fn Arrival.sets_at(self) -> Int { @tick + @heat }

// Why a cell of the crest stayed empty.
pub type Flaw = no_runner | trapped_air | ran_out | too_cold

pub type Casting {
  pub readonly die: Die,
  pub readonly blob: Blob,
  pub readonly arrivals: List<Arrival?>,
  // There's one for each tick, and the first is from before the pour.
  pub readonly tallies: List<Tally>,
  pub readonly flaws: Map<Cell, Flaw>,
}

pub fn Casting.new(die: Die, blob: Blob) -> Casting {
  var pour = Pour(die, blob)
  var arrivals: List<Arrival?> = List.filled(cell_count, none)
  var tallies: List<Tally> = [tally_of(pour)]
  while not pour.is_over() {
    pour.step()
    tallies.push(tally_of(pour))
    for cell, wax in pour.wax {
      if wax is :molten(heat) and arrivals[cell] is none {
        arrivals[cell] = Arrival { tick: pour.tick, heat }
      }
    }
  }

  ran_out_at = tallies.find_where(tally => tally.left_over == 0)
  flaws = find_flaws(pour, arrivals, ran_out_at)
  Casting { die, blob, arrivals, tallies, flaws }
}

fn tally_of(pour: Pour) -> Tally {
  Tally {
    poured: pour.blob.cells,
    in_seal: pour.in_seal(),
    spilled: pour.spilled,
    left_over: pour.left_over,
  }
}

fn find_flaws(pour: Pour, arrivals: [Arrival?], ran_out_at: Int?) -> Map<Cell, Flaw> {
  joined = pour.die.joined_to_well()
  vented = pour.vented()
  fronts = if ran_out_at is some(tick) { live_fronts(pour.die, arrivals, tick) } else { [] }
  starved = flood.spread(pour.air(), flood.flags(fronts))
  empty = pour.die.cells_of(:hollow).filter(cell => arrivals[cell] is none)
  Map.of(empty, cell => (cell, diagnose(joined[cell], vented[cell], starved[cell])))
}

table diagnose(is_joined: Bool, is_vented: Bool, is_starved: Bool) -> Flaw {
  false | _     | _     => :no_runner
  true  | false | _     => :trapped_air
  true  | true  | true  => :ran_out
  true  | true  | false => :too_cold
}

// The cells that had wax beside them, at this tick, that was still hot enough to enter.
fn live_fronts(die: Die, arrivals: [Arrival?], tick: Int) -> List<Cell> {
  grid.cells_where(cell => grid.neighbors(cell).any(next => {
    arrivals[next] is some(arrival) and arrival.sets_at() - tick > die.cuts[cell].chill
  }))
}

pub fn Casting.last_tick(self) -> Int { @tallies.size - 1 }

// After this tick no wax moves, and it only cools.
pub fn Casting.stills_at(self) -> Int {
  @tallies.partition_point(tally => tally.left_over > @tallies[@last_tick()].left_over)
}
