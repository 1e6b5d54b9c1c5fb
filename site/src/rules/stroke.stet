// One pass of a tool, from when it's pressed to the metal until it's raised.
import ./die { Tool }
import ./grid { Cell, Hex }
import ./point { Point }

// `is_close` says that it's made under the loupe.
pub type Stroke {
  pub readonly tool: Tool,
  pub readonly is_close: Bool,
  pub readonly path: List<Hex>,
}

// Where a tool is when the pointer is at this point.
pub fn tip_at(point: Point, tool: Tool?) -> Hex {
  if tool?.is_freehand == true { grid.hex_at(point) } else { grid.hex_at_clamped(point) }
}

pub fn Stroke.new(tool: Tool, start: Hex, is_close: Bool = false) -> Stroke {
  Stroke { tool, is_close, path: [start] }
}

// A hand can move many cells between two events, so this goes through all that lie between.
pub fn Stroke.move_to(edit self, target: Hex) {
  last = @path[@path.size - 1]
  if @tool.is_freehand {
    @path.extend(grid.line(last, target)[1..])
  } else if skirts_the_rim(last, target) {
    @path.push(target)
  } else {
    for hex in grid.line(last, target)[1..] { @steady(hex) }
  }
}

// A hand that moves round the outside of the die mustn't cut the corner and nick it.
fn skirts_the_rim(from: Hex, to: Hex) -> Bool {
  is_outside = not from.is_on_face() and not to.is_on_face()
  is_outside and 0.0 < from.center().distance_to(to.center()) < grid.radius
}

// Every cell of groove is a scar, so a wobble is straightened and a step backward is taken back.
fn Stroke.steady(edit self, hex: Hex) {
  while @path.size >= 2 and is_within_reach(@path[@path.size - 2], hex) { _ = @path.pop() }

  if @path.last() != hex { @path.push(hex) }
}

fn is_within_reach(from: Hex, to: Hex) -> Bool { from == to or from.neighbors().has(to) }

// Under the loupe, no tool is broad.
pub fn Stroke.covered(self) -> List<Cell> {
  is_broad = @tool.is_broad and not @is_close
  sides = if is_broad { @path.flat_map(hex => hex.neighbors()) } else { [] }
  (@path + sides).filter_map(hex => hex.cell())
}
