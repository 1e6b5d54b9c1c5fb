import random
import ./die { Tool }
import ./fixtures { at, column, engraved }
import ./point { Point }

const hollow = column(6, 9)

expect readiness(engraved(:burnish, :narrow), hollow) == :needs_runner
expect readiness(engraved(:wide, :burnish), hollow) == :needs_vent
expect readiness(engraved(:wide, :narrow), hollow) == :joined

// A plain search for the README's two ways, which both start from the hollow. Each arc can be used
// once, and a cell outside the hollow has just one arc through it. None goes through the well.
type Node = start | into(Cell) | out_of(Cell) | well | rim

fn arcs_from(cells: [Cell], die: Die) -> Map<Node, List<Node>> {
  var arcs = Map<Node, List<Node>>()
  for cell in grid.cells_where(it => die.cuts[it] != :metal) {
    node = if cells.has(cell) { Node.start } else { Node.out_of(cell) }
    arcs[:into(cell)] = [if die.cuts[cell] == :well { Node.well } else { node }]
    edit onward = arcs.get_or_insert(node, [])
    onward.extend(grid.neighbors(cell).map(next => Node.into(next)))
    if grid.rim[cell] { onward.push(:rim) }
  }

  arcs
}

// The arcs of the way that's found are turned round, so that the next search can reroute it.
fn take_a_way(edit arcs: Map<Node, List<Node>>, goal: Node) -> Bool {
  var came_from = Map<Node, Node>(), waiting: List<Node> = [:start]
  while waiting.pop() is some(node) {
    for next in arcs.get(node) else [] {
      if came_from.has(next) { continue }
      came_from[next] = node
      waiting.push(next)
    }
  }

  var node = goal
  while node != :start {
    previous = came_from.get(node) else return false
    arcs[previous].retain(it => it != node)
    arcs.get_or_insert(node, []).push(previous)
    node = previous
  }

  true
}

fn plain_readiness(die: Die, cells: [Cell]) -> Readiness {
  var arcs = arcs_from(cells, die)
  if not take_a_way(edit arcs, :well) { return :needs_runner }
  if take_a_way(edit arcs, :rim) { :joined } else { :needs_vent }
}

// Three round hollows, with strokes between them, the well and the outside, and some stray cells.
fn tangle(edit rng: random.Rng) -> (Die, List<List<Cell>>) {
  centers =
    List.filled_by(3, i => Point.polar(5.0 + 15.0 * rng.float(), 2.0 * F64(i) + rng.float()))
  hollows = centers.map(it => grid.cells_where(cell => it.distance_to(grid.center_of(cell)) < 1.8))
  var die = Die(at(0), hollows.flat_map(it => it))
  ends = centers.map(grid.cell_at_clamped) + [at(0), at(0)]
  for _ in 0..rng.below(9) {
    elsewhere = grid.cell_at_clamped(Point.polar(40.0 * rng.float(), 6.3 * rng.float()))
    to = if rng.below(2) == 0 { elsewhere } else { ends[rng.below(ends.size)] }
    die.engrave(fixtures.line(ends[rng.below(ends.size)], to), Tool.all[rng.below(2)])
  }

  // At a half, stray cells only just join up, by paths that have many necks.
  share = [0.0, 0.0, 0.3, 0.5][rng.below(4)]
  die.engrave(grid.cells_where(_ => rng.float() < share), :narrow)
  (die, hollows)
}

test "a hollow is joined up just when a plain search finds it a way in and another way out" (
  seed: u32,
) {
  set_time_limit(120s)
  var rng = random.new(seed)
  (die, hollows) = tangle(edit rng)
  for cells in hollows { expect readiness(die, cells) == plain_readiness(die, cells) }
}
