// The checklist's rule: whether a hollow has a way in for its wax, and another way out for its air.
import ./die { Die }
import ./flood
import ./grid { Cell, are_adjacent, cell_count }
import ./route

// These are ranked, and a hollow has the first that's true of it.
pub table Readiness | words: Str {
  needs_runner      | "needs a runner"
  needs_vent        | "needs a vent"
  joined            | "joined up"
}

pub fn readiness(die: Die, hollow: [Cell]) -> Readiness {
  fed = die.joined_to_well()
  if not hollow.any(cell => fed[cell]) { return :needs_runner }
  if dead_end_around(hollow, die) is none { :joined } else { :needs_vent }
}

// Wax can't enter a part of the die whose air could leave only by the way that the wax comes in.
// `inside` is some cut cells, away from the well and the rim. `mouth` is the other cut cells that
// they touch.
pub data DeadEnd { inside: List<Bool>, mouth: List<Cell> }

pub spec fn DeadEnd.is_in(self, die: Die) -> Bool {
  @is_part_of(die) and (@mouth.size <= 1 or every cell in @mouth { die.cuts[cell] == :well })
}

pub spec fn DeadEnd.is_part_of(self, die: Die) -> Bool {
  @is_laid_out(die) and every cell in 0..cell_count {
    if @inside[cell] { @has_surrounded(cell, die) }
  }
}

pub spec fn DeadEnd.is_laid_out(self, die: Die) -> Bool {
  @inside.size == cell_count
    and (every cell in @mouth { die.cuts[cell] != :metal })
    and every cell in 0..cell_count {
      if @inside[cell] { die.cuts[cell] is not :metal | :well and not grid.rim[cell] }
    }
}

pub spec fn DeadEnd.has_surrounded(self, cell: Int, die: Die) -> Bool {
  @inside.size == cell_count and every next in 0..cell_count {
    if are_adjacent(cell, next) and die.cuts[next] != :metal { @inside[next] or @mouth.has(next) }
  }
}

// A hollow that the wax can reach has a way in and a separate way out just when it's in no dead
// end. That's Menger's theorem.
pub fn dead_end_around(hollow: [Cell], die: Die) -> DeadEnd? {
  require every cell in hollow { die.cuts[cell] == :hollow }
  claim if result is some(part) {
    part.is_in(die) and every cell in hollow { part.inside[cell] }
  }

  if hollow.any(cell => grid.rim[cell]) { return none }
  steps = route.distances(die)
  var part = DeadEnd { inside: flood.flags(hollow), mouth: [] }
  for at, cell in hollow {
    invariant part.is_laid_out(die)
    invariant every other in 0..cell_count { part.inside[other] == hollow.has(other) }
    invariant every other in hollow[..at] { part.has_surrounded(other, die) }

    part.take_in(cell, die)
  }

  // All of a dead end is farther from the well than its mouth is. So taking the farthest cell first
  // never goes through a mouth without noticing it.
  while part.mouth.size > 1 {
    invariant part.is_part_of(die) and every cell in hollow { part.inside[cell] }

    outside_well = part.mouth.filter(cell => die.cuts[cell] != :well)
    farthest = outside_well.max_by(cell => steps[cell] else cell_count) else break
    if grid.rim[farthest] { return none }
    part.take_in(farthest, die)
  }

  part
}

fn DeadEnd.take_in(edit self, cell: Cell, die: Die) {
  require @inside.size == cell_count
  claim @inside.size == cell_count and @has_surrounded(cell, die)
  claim every other in 0..cell_count { @inside[other] == (old @inside[other] or other == cell) }
  claim every other in old @mouth { other == cell or @mouth.has(other) }
  claim every other in @mouth { (old @mouth).has(other) or die.cuts[other] != :metal }

  @inside[cell] = true
  @mouth.retain(other => other != cell)
  beside = grid.neighbors(cell).filter(next => die.cuts[next] != :metal and not @inside[next])
  @mouth += beside.filter(next => not @mouth.has(next))
}
