// Small dies for tests. Most lie along the middle column, where answers are easy to work out.
import codec
import sha256
import ./die { Die, Tool }
import ./grid { Cell }
import ./point { Point }

// The cell of the middle column at this height. The rim is at -23 and 23.
pub fn at(y: Int) -> Cell { grid.cell_at_clamped(Point(0.0, F64(y))) }

pub fn line(from: Cell, to: Cell) -> List<Cell> {
  grid.line(grid.hex_of(from), grid.hex_of(to)).filter_map(hex => hex.cell())
}

pub fn column(from: Int, to: Int) -> List<Cell> { line(at(from), at(to)) }

// The well is in the center, from -1 to 1, and a hollow of four cells runs from 6 to 9.
pub fn blank() -> Die { Die(at(0), column(6, 9)) }

// The blank die with a runner from 2 to 5, and a vent from 10 to the rim.
pub fn engraved(runner: Tool, vent: Tool) -> Die {
  var die = blank()
  die.engrave(column(2, 5), runner)
  die.engrave(column(10, 23), vent)
  die
}

// A short stand-in for a list of cells that's too long to write out.
pub fn fingerprint(cells: [Cell]) -> Text {
  codec.hex(sha256.sha256(cells.map(cell => "{cell}").join(" "))[..4])
}
