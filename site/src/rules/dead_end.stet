// Wax can't enter a part of the die whose air could leave only by the way that the wax comes in.
import ./die { Die }
import ./flood
import ./grid { Cell, cell_count }
import ./route

// Some cut cells, away from the well and the rim. `mouth` is the other cut cells that they touch,
// which are at most one, or else are all in the well.
pub data DeadEnd { inside: List<Bool>, mouth: List<Cell> }

// A hollow that the wax can reach has a way in and a separate way out just when it's in no dead end.
// That's Menger's theorem.
pub fn around(hollow: [Cell], die: Die) -> DeadEnd? {
  if hollow.any(cell => grid.rim[cell]) { return none }
  steps = route.distances(die)
  var part = DeadEnd { inside: flood.flags(hollow), mouth: [] }
  for cell in hollow { part.take_in(cell, die) }

  // All of a dead end is farther from the well than its mouth is. So taking the farthest cell first
  // never goes through a mouth without noticing it.
  while part.mouth.size > 1 {
    outside_well = part.mouth.filter(cell => die.cuts[cell] != :well)
    farthest = outside_well.max_by(cell => steps[cell] else cell_count) else break
    if grid.rim[farthest] { return none }
    part.take_in(farthest, die)
  }

  part
}

fn DeadEnd.take_in(edit self, cell: Cell, die: Die) {
  @inside[cell] = true
  @mouth.retain(other => other != cell)
  for next in grid.neighbors(cell) {
    if die.cuts[next] != :metal and not @inside[next] and not @mouth.has(next) { @mouth.push(next) }
  }
}
