// The master engraver, who solves each die before the player sees it. The search only proposes
// grooves. A real pour decides whether they work, and how much wax and heat the player gets.
import random { Rng }
import ./casting { Casting }
import ./die { Cut, Die }
import ./flood
import ./grid { Cell, cell_count }
import ./pour { Blob }
import ./route

pub type Plan { pub readonly die: Die, pub readonly blob: Blob }
  // With this blob, this die casts a crest that has no empty cell.
  claim Casting(@die, @blob) returns _ and Casting(@die, @blob).is_full()

const trial_blob = Blob { cells: 2000, heat: 170 }
const most_trials = 9
const spare_cells = 20
const spare_heat = 25

// Makes one try, which `rng` varies. It returns none if that doesn't work out.
pub fn attempt(blank: Die, edit rng: Rng) -> Plan? {
  claim if result is some(plan) { plan.die.is_cut_from(blank) }

  var die = copy blank

  // Each cell's cost to cut varies a little, so that each try takes its own paths.
  grain = List.filled_by(cell_count, _ => 10 + rng.below(4))
  while unjoined_cells(die).size > 0 { die.engrave(try next_runner(die, grain), :wide) }

  for _ in 0..most_trials {
    trial = Casting(die, trial_blob)
    if trial.flaws.is_empty() { return approve(die, fitted_blob(trial)) }
    for pocket in pockets_of(trial) { die.engrave(try vent_for(pocket, die, grain), :narrow) }
  }

  none
}

// The crest's cells in each pocket. Empty hollows that a runner joins are one pocket, since a vent
// from the last of them may serve them all.
fn pockets_of(trial: Casting) -> List<List<Cell>> {
  empty_runners = trial.die.cells_of(:wide).filter(cell => trial.arrivals[cell] is none)
  flood.islands(trial.flaws.keys() + empty_runners)
    .map(pocket => pocket.filter(cell => trial.flaws.has(cell)))
    .filter(pocket => not pocket.is_empty())
}

fn approve(take die: Die, blob: Blob) -> Plan? {
  if Casting(die, blob).flaws.is_empty() { Plan { die, blob } } else { none }
}

fn unjoined_cells(die: Die) -> List<Cell> {
  joined = die.joined_to_well()
  die.cells_of(:hollow).filter(cell => not joined[cell])
}

// A runner from whatever the wax can reach to the nearest hollow that it can't.
fn next_runner(die: Die, grain: [Int]) -> List<Cell>? {
  joined = die.joined_to_well()
  wanted = flood.flags(unjoined_cells(die))
  route.cheapest(
    die,
    grid.cells_where(cell => joined[cell]),
    cell => grid.neighbors(cell).any(next => wanted[next]),
    cell => grain[cell],
  )
}

// A vent from the far end of a pocket to the rim, or to another vent. It keeps clear of the wax's
// other paths, which would plug it too soon.
fn vent_for(pocket: [Cell], die: Die, grain: [Int]) -> List<Cell>? {
  distances = route.distances(die, avoiding: :narrow)
  edge = pocket.filter(cell => count_beside(die, cell, [:metal]) > 0)
  mouth = try edge.max_by(
    cell => (distances[cell] else 0, count_beside(die, cell, [:metal]) + grain[cell])
  )
  route.cheapest(
    die,
    [mouth],
    cell => grid.rim[cell] or count_beside(die, cell, [:narrow]) > 0,
    cell => grain[cell] + 80 * count_beside(die, cell, [:hollow, :wide, :well]),
  )
}

fn count_beside(die: Die, cell: Cell, cuts: [Cut]) -> Int {
  grid.neighbors(cell).count(next => cuts.has(die.cuts[next]))
}

// What the trial had used by the time that the crest was full, and a little more.
fn fitted_blob(trial: Casting) -> Blob {
  var full_at = 0, coolest: Int = trial.blob.heat
  for arrival in trial.die.cells_of(:hollow).filter_map(cell => trial.arrivals[cell]) {
    full_at = max(full_at, arrival.tick)
    coolest = min(coolest, arrival.heat)
  }

  Blob {
    cells: round_up(trial.blob.cells - trial.tallies[full_at].left_over + spare_cells),
    heat: round_up(trial.blob.heat - coolest + spare_heat),
  }
}

fn round_up(amount: Int) -> Int { amount.ceil_div(5) * 5 }
