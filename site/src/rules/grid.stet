// The signet's face is a disc of hexagonal cells, which stand in upright columns.
//
// Hexagons matter to the game. The cells along a front of wax touch one another, so air can slip
// along the front to a vent. Squares would meet only at their corners, and trap it everywhere.
import ./point { Point }

pub const radius = 24.0

// The cells are numbered across a rhombus that holds the disc with room to spare. That puts each
// of a cell's six neighbors at a fixed offset from it.
const side = 59
const middle = 29
const column_width = 0.8660254037844386

pub const cell_count = side * side

pub type Cell = Int where 0 <= it < cell_count

pub const offsets = [-side, 1 - side, 1, side, side - 1, -1]

pub fn are_adjacent(a: Int, b: Int) -> Bool { offsets.has(b - a) }

pub fn neighbors(cell: Cell) -> List<Cell> {
  claim every next: Cell { result.has(next) == are_adjacent(cell, next) }

  offsets.filter_map(offset => Cell.of(cell + offset))
}

pub fn center_of(cell: Cell) -> Point {
  column = F64(cell % side - middle)
  Point(column * column_width, F64(cell / side - middle) + column / 2.0)
}

// Returns the cell that holds the point. A point beyond the rim gives a cell just off the face.
pub fn cell_at(point: Point) -> Cell {
  limit = radius + 0.6
  near = if point.length() > limit { point.times(limit / point.length()) } else { point }
  column = near.x / column_width
  left = cell_in_column(column.floor(), near.y)
  right = cell_in_column(column.ceil(), near.y)
  if center_of(left).distance_to(near) <= center_of(right).distance_to(near) { left } else { right }
}

fn cell_in_column(column: F64, y: F64) -> Cell {
  row = (y - column / 2.0).round()
  (row.to_int_clamped(-middle, middle) + middle) * side
    + column.to_int_clamped(-middle, middle)
    + middle
}

const face: List<Bool> =
  List.filled_by(cell_count, cell => center_of(cell).length() < radius - 0.01)

pub fn is_on_face(cell: Cell) -> Bool { face[cell] }

// Marks the outermost cells of the face. A groove in one of them is open to the outside.
pub const rim: List<Bool> =
  List.filled_by(cell_count, cell => is_on_face(cell) and not neighbors(cell).all(is_on_face))

pub const rim_cells: List<Cell> = cells_where(cell => rim[cell])

pub fn cells_where(is_wanted: fn(Cell) -> Bool) -> List<Cell> {
  var cells = List<Cell>()
  for cell in 0..cell_count {
    if is_wanted(cell) { cells.push(cell) }
  }

  cells
}

// An unbroken run of cells along a straight line, including both of its ends.
pub fn line(from: Cell, to: Cell) -> List<Cell> {
  (start, end) = (center_of(from), center_of(to))
  var cells: List<Cell> = [from]
  var here = from
  while here != to {
    remaining = center_of(here).distance_to(end)
    closer = neighbors(here).filter(next => center_of(next).distance_to(end) < remaining - 0.3)
    here = closer.min_by(next => detour(start, center_of(next), end))
      else panic("some neighbor is always closer")
    cells.push(here)
  }

  cells
}

// This is in thousandths of a cell, so that rounding errors can't decide a tie.
fn detour(start: Point, via: Point, end: Point) -> Int {
  ((start.distance_to(via) + via.distance_to(end)) * 1000.0).round().to_int_clamped()
}
