// One pass of a tool, from when it's pressed to the metal until it's raised.
import ./die { Tool }
import ./grid { Cell }

// `is_close` says that it's made under the loupe.
pub type Stroke {
  pub readonly tool: Tool,
  pub readonly is_close: Bool,
  pub readonly cells: List<Cell>,
}

pub fn Stroke.new(tool: Tool, start: Cell, is_close: Bool = false) -> Stroke {
  Stroke { tool, is_close, cells: [start] }
}

// A hand can move many cells between two events, so this goes through all that lie between.
pub fn Stroke.move_to(edit self, target: Cell) {
  last = @cells[@cells.size - 1]
  if skirts_the_rim(last, target) {
    @cells.push(target)
    return
  }

  for cell in grid.line(last, target)[1..] {
    if @tool == :burnish { @cells.push(cell) } else { @steady(cell) }
  }
}

// A hand that moves round the outside of the die mustn't cut the corner and nick it.
fn skirts_the_rim(from: Cell, to: Cell) -> Bool {
  is_outside = not grid.is_on_face(from) and not grid.is_on_face(to)
  is_outside and 0.0 < grid.center_of(from).distance_to(grid.center_of(to)) < grid.radius
}

// Every cell of groove is a scar, so a wobble is straightened and a step backward is taken back.
fn Stroke.steady(edit self, cell: Cell) {
  while @cells.size >= 2 and is_within_reach(@cells[@cells.size - 2], cell) { _ = @cells.pop() }

  if @cells.last() != cell { @cells.push(cell) }
}

fn is_within_reach(from: Cell, to: Cell) -> Bool { from == to or grid.are_adjacent(from, to) }

// The burnisher is broad, since without the loupe nobody can retrace a groove cell for cell.
pub fn Stroke.covered(self) -> List<Cell> {
  if @tool == :burnish and not @is_close {
    @cells + @cells.flat_map(grid.neighbors)
  } else {
    @cells
  }
}
