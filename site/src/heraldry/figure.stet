// Shapes, written much as SVG writes its paths.
import math { tau }
import ../rules/grid { Cell }
import ../rules/point { Point }

// A cell belongs to a figure if its center is inside the outline, or this close to it.
const cell_margin = 0.3

// The details are lines that decorate the figure, and make no difference to the wax.
pub data Figure { outline: List<Point>, details: List<List<Point>> }

// Reads lines from words: `M x y` begins one, `L x y` goes straight on, `Q x y x y` curves toward
// its first point to end at its second, and `O x y radius` is a whole circle.
pub fn lines_of(path: Str) -> List<List<Point>> {
  words = path.split(' ').list()
  var lines = List<List<Point>>()
  for i, word in words {
    match word {
      "M" => lines.push([point_at(words, i + 1)])
      "L" => lines[lines.size - 1].push(point_at(words, i + 1))
      "Q" => add_curve(edit lines[lines.size - 1], point_at(words, i + 1), point_at(words, i + 3))
      "O" => lines.push(circle(point_at(words, i + 1), number(words[i + 3])))
      else => {}
    }
  }

  lines
}

fn number(word: Str) -> F64 { word.to_float() else panic("a path lacks a number") }

fn point_at(words: [Str], at: Int) -> Point { Point(number(words[at]), number(words[at + 1])) }

fn add_curve(edit line: List<Point>, control: Point, end: Point) {
  start = line[line.size - 1]
  steps = 3 + (start.distance_to(end) / 14.0).to_int_clamped(0, 20)
  for step in 1..=steps {
    share = F64(step) / F64(steps)
    line.push(start.toward(control, share).toward(control.toward(end, share), share))
  }
}

fn circle(center: Point, radius: F64) -> List<Point> {
  List.filled_by(33, step => center.plus(Point.polar(radius, tau * F64(step) / 32.0)))
}

pub fn Figure.new(outline: Str, details: Str) -> Figure {
  Figure { outline: lines_of(outline)[0], details: lines_of(details) }
}

// Completes a figure of which only the right half has been drawn.
pub fn Figure.mirrored(self) -> Figure {
  Figure {
    outline: @outline + flipped(@outline).reversed(),
    details: @details + @details.map(line => flipped(line)),
  }
}

fn flipped(line: [Point]) -> List<Point> { line.map(point => Point(-point.x, point.y)) }

// A figure is drawn from -100 to 100 each way. This puts it on the signet.
pub fn Figure.placed(self, center: Point, radius: F64) -> Figure {
  Figure {
    outline: moved(@outline, center, radius),
    details: @details.map(line => moved(line, center, radius)),
  }
}

fn moved(line: [Point], center: Point, radius: F64) -> List<Point> {
  line.map(point => center.plus(point.times(radius / 100.0)))
}

// The top left and bottom right corners of the box round the outline.
pub fn Figure.bounds(self) -> (Point, Point) {
  var low = @outline[0], high = @outline[0]
  for point in @outline {
    low = Point(min(low.x, point.x), min(low.y, point.y))
    high = Point(max(high.x, point.x), max(high.y, point.y))
  }

  (low, high)
}

// How far inside the outline a point is. It's negative for a point outside.
pub fn Figure.depth_at(self, point: Point) -> F64 {
  var nearest = F64.infinity(), is_inside = false
  for i, to in @outline {
    from = @outline[if i == 0 { @outline.size - 1 } else { i - 1 }]
    nearest = min(nearest, point.distance_to_segment(from, to))
    if passes_right_of(point, from, to) { is_inside = not is_inside }
  }

  if is_inside { nearest } else { -nearest }
}

fn passes_right_of(point: Point, from: Point, to: Point) -> Bool {
  (from.y > point.y) != (to.y > point.y)
    and point.x < from.x + (point.y - from.y) / (to.y - from.y) * (to.x - from.x)
}

// A cell that lies outside the outline and juts out from the rest would trap air in a corner that
// the player can't see. So it's left off, unless a groove needs it to reach a sharp tip.
pub fn Figure.cells(self) -> List<Cell> {
  near = @nearby_cells()
  body = near.filter(cell => {
    grid.neighbors(cell).count(next => near.has(next)) > 2 or @depth_at(grid.center_of(cell)) >= 0.0
  })

  tips = @outline.map(grid.cell_at_clamped).filter(tip => not touches(tip, body))
  near.filter(cell => body.has(cell) or touches(cell, tips))
}

fn touches(cell: Cell, others: [Cell]) -> Bool {
  others.any(other => other == cell or grid.are_adjacent(cell, other))
}

fn Figure.nearby_cells(self) -> List<Cell> {
  (low, high) = @bounds()
  grid.cells_where(cell => {
    center = grid.center_of(cell)
    is_near = low.x - 1.0 < center.x < high.x + 1.0 and low.y - 1.0 < center.y < high.y + 1.0
    is_near and @depth_at(center) > -cell_margin
  })
}
