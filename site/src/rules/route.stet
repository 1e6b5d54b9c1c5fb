// Shortest paths across a die.
import ./die { Cut, Die }
import ./grid { Cell, cell_count }

data Lead { cost: Int, cell: Cell, from: Cell }

fn is_cheaper(a: Lead, b: Lead) -> Bool { a.cost < b.cost }

// The cheapest run of uncut metal that begins beside one of `starts` and ends in a goal. It's
// listed from the goal back.
pub fn cheapest(
  die: Die,
  starts: [Cell],
  is_goal: fn(Cell) -> Bool,
  toll: fn(Cell) -> Int,
) -> List<Cell>? {
  var came_from = Map<Cell, Cell>()
  var leads = Heap<Lead>()
  for cell in starts { leads.push(Lead { cost: 0, cell, from: cell }, is_cheaper) }

  while leads.pop(is_cheaper) is some(lead) {
    if came_from.has(lead.cell) { continue }
    came_from[lead.cell] = lead.from
    if lead.cell != lead.from and is_goal(lead.cell) { return trace_back(came_from, lead.cell) }
    for next in grid.neighbors(lead.cell) {
      if grid.is_on_face(next) and die.cuts[next] == :metal and not came_from.has(next) {
        leads.push(Lead { cost: lead.cost + toll(next), cell: next, from: lead.cell }, is_cheaper)
      }
    }
  }

  none
}

fn trace_back(came_from: Map<Cell, Cell>, end: Cell) -> List<Cell> {
  var path = List<Cell>()
  var cell = end
  while came_from.get(cell) is some(previous) and previous != cell {
    path.push(cell)
    cell = previous
  }

  path
}

// How many steps each cell is from the gate, through any cut cells but those of `avoiding`.
pub fn distances(die: Die, avoiding: Cut? = none) -> List<Int?> {
  var steps: List<Int?> = List.filled(cell_count, none)
  var queue = Deque<(Cell, Int)>()
  queue.push_back((die.gate, 0))
  while queue.pop_front() is some((cell, distance)) {
    if steps[cell] is not none or die.cuts[cell] == :metal or avoiding == die.cuts[cell] {
      continue
    }

    steps[cell] = distance
    for next in grid.neighbors(cell) { queue.push_back((next, distance + 1)) }
  }

  steps
}
