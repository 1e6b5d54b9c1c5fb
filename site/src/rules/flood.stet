// Finds which cells are joined to which. Each list here has a flag for every cell of the grid.
import ./grid { Cell, are_adjacent, cell_count }

// A region is sealed if it has no source in it, and no open cell leads out of it.
pub spec fn is_sealed(region: [Bool], open: [Bool], sources: [Bool]) -> Bool {
  region.size == cell_count
    and open.size == cell_count
    and sources.size == cell_count
    and every cell in 0..cell_count {
      if region[cell] {
        not sources[cell] and every next in 0..cell_count {
          if are_adjacent(cell, next) and open[next] { region[next] }
        }
      }
    }
}

pub spec fn avoids_sealed_regions(reached: [Bool], open: [Bool], sources: [Bool]) -> Bool {
  reached.size == cell_count and every region: List<Bool> {
    if is_sealed(region, open, sources) {
      every cell in 0..cell_count { not (region[cell] and reached[cell]) }
    }
  }
}

pub spec fn has_spread_from(cell: Int, reached: [Bool], open: [Bool]) -> Bool {
  reached.size == cell_count and open.size == cell_count and every next in 0..cell_count {
    if are_adjacent(cell, next) and open[next] { reached[next] }
  }
}

// Marks the open cells that have a path of open cells to a source.
pub fn spread(open: [Bool], sources: [Bool]) -> List<Bool> {
  require open.size == cell_count and sources.size == cell_count
  claim terminates
  claim avoids_sealed_regions(result, open, sources)

  claim every cell in 0..cell_count {
    if result[cell] { open[cell] }
  }

  // It starts from every open source, and never stops short.
  claim every cell in 0..cell_count {
    if open[cell] and sources[cell] { result[cell] }
  }

  claim every cell in 0..cell_count {
    if result[cell] { has_spread_from(cell, result, open) }
  }

  var reached = List.filled(cell_count, false)
  var waiting = List<Cell>()
  for cell in 0..cell_count {
    if open[cell] and sources[cell] {
      reached[cell] = true
      waiting.push(cell)
    }
  }

  while waiting.pop() is some(cell) {
    decreases reached.count(it => not it) + waiting.size
    invariant avoids_sealed_regions(reached, open, sources)
    invariant every other in waiting { reached[other] and open[other] }
    invariant every other in 0..cell_count {
      if reached[other] { waiting.has(other) or has_spread_from(other, reached, open) }
    }

    spread_from(cell, open, edit reached, edit waiting)
  }

  reached
}

fn spread_from(cell: Cell, open: [Bool], edit reached: List<Bool>, edit waiting: List<Cell>) {
  require open.size == cell_count and reached.size == cell_count
  claim reached.size == cell_count
  claim reached.count(it => not it) + waiting.size
    == old (reached.count(it => not it) + waiting.size)
  claim every next in 0..cell_count {
    reached[next] == (old reached[next] or (are_adjacent(cell, next) and open[next]))
  }

  claim every next in 0..cell_count {
    waiting.has(next) == ((old waiting).has(next) or (reached[next] and not old reached[next]))
  }

  for offset in grid.offsets {
    next = cell + offset
    if 0 <= next < cell_count and open[next] and not reached[next] {
      reached[next] = true
      waiting.push(next)
    }
  }
}

pub fn flags(cells: [Cell]) -> List<Bool> {
  var marked = List.filled(cell_count, false)
  for cell in cells { marked[cell] = true }

  marked
}

// Splits cells into groups that don't touch each other.
pub fn islands(cells: [Cell]) -> List<List<Cell>> {
  open = flags(cells)
  var groups = List<List<Cell>>()
  var rest: List<Cell> = copy cells
  while rest.first() is some(start) {
    joined = spread(open, flags([start]))
    groups.push(rest.filter(cell => joined[cell]))
    rest.retain(cell => not joined[cell])
  }

  groups
}
