// The signet's face is a disc of hexagonal cells, which stand in upright columns.
//
// Hexagons matter to the game. The cells along a front of wax touch one another, so air can slip
// along the front to a vent. Squares would meet only at their corners, and trap it everywhere.
import ./point { Point }

pub const radius = 24.0

// The brass reaches a little farther than the middles of its cells do.
pub const edge = radius + 0.6

// The cells are numbered across a rhombus that holds the disc with room to spare. That puts each
// of a cell's six neighbors at a fixed offset from it.
const side = 59
const middle = 29
const column_width = 0.8660254037844386

pub const cell_count = side * side

// A die, a pour and a save all name their places by these numbers.
pub type Cell = Int where 0 <= it < cell_count

// The columns and rows from a place to its neighbors, clockwise from the one above.
const steps = [(0, -1), (1, -1), (1, 0), (0, 1), (-1, 1), (-1, 0)]

pub const offsets = steps.map(((across, down)) => down * side + across)

pub fn are_adjacent(a: Int, b: Int) -> Bool { offsets.has(b - a) }

pub fn neighbors(cell: Cell) -> List<Cell> {
  claim every next: Cell { result.has(next) == are_adjacent(cell, next) }

  offsets.filter_map(offset => Cell.of(cell + offset))
}

// A place in a grid that goes on past the rim without end. A tool's tip is at one of these, since
// it can go where no cell has a number.
pub data Hex { column: Int, row: Int }

pub fn hex_of(cell: Cell) -> Hex {
  Hex { column: cell % side - middle, row: cell / side - middle }
}

// Every place on the face or beside it has a cell.
pub fn Hex.cell(self) -> Cell? {
  if @column.abs() > middle or @row.abs() > middle { return none }
  (@row + middle) * side + @column + middle
}

pub fn Hex.center(self) -> Point {
  Point(F64(@column) * column_width, F64(@row) + F64(@column) / 2.0)
}

pub fn Hex.neighbors(self) -> List<Hex> {
  steps.map(((across, down)) => Hex { column: @column + across, row: @row + down })
}

pub fn center_of(cell: Cell) -> Point { hex_of(cell).center() }

// The place that holds the point, however far off that is.
pub fn hex_at(point: Point) -> Hex {
  column = point.x / column_width
  left = hex_in_column(column.floor(), point.y)
  right = hex_in_column(column.ceil(), point.y)
  if left.center().distance_to(point) <= right.center().distance_to(point) { left } else { right }
}

fn hex_in_column(column: F64, y: F64) -> Hex {
  Hex { column: column.to_int_clamped(), row: (y - column / 2.0).round().to_int_clamped() }
}

// A point beyond the brass is first pulled in to its edge, and so gives a place just off the face.
pub fn hex_at_clamped(point: Point) -> Hex {
  hex_at(if point.length() > edge { point.times(edge / point.length()) } else { point })
}

pub fn cell_at_clamped(point: Point) -> Cell {
  hex_at_clamped(point).cell() else panic("the rhombus has room to spare")
}

const face: List<Bool> =
  List.filled_by(cell_count, cell => center_of(cell).length() < radius - 0.01)

pub fn is_on_face(cell: Cell) -> Bool { face[cell] }
pub fn Hex.is_on_face(self) -> Bool { @cell() is some(cell) and face[cell] }

// Marks the outermost cells of the face. A groove in one of them is open to the outside.
pub const rim: List<Bool> =
  List.filled_by(cell_count, cell => is_on_face(cell) and not neighbors(cell).all(is_on_face))

pub const rim_cells: List<Cell> = cells_where(cell => rim[cell])

pub fn cells_where(is_wanted: fn(Cell) -> Bool) -> List<Cell> {
  var cells = List<Cell>()
  for cell in 0..cell_count {
    if is_wanted(cell) { cells.push(cell) }
  }

  cells
}

// An unbroken run along a straight line, including both of its ends.
pub fn line(from: Hex, to: Hex) -> List<Hex> {
  (start, end) = (from.center(), to.center())
  var run: List<Hex> = [from]
  var here = from
  while here != to {
    remaining = here.center().distance_to(end)
    closer = here.neighbors().filter(next => next.center().distance_to(end) < remaining - 0.3)
    here = closer.min_by(next => detour(start, next.center(), end))
      else panic("some neighbor is always closer")
    run.push(here)
  }

  run
}

// This is in thousandths of a cell, so that rounding errors can't decide a tie.
fn detour(start: Point, via: Point, end: Point) -> Int {
  ((start.distance_to(via) + via.distance_to(end)) * 1000.0).round().to_int_clamped()
}
