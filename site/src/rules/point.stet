// A place on the signet, measured in cells from its center. y grows downward.
pub data Point { x: F64 = 0.0, y: F64 = 0.0 }

pub fn Point.new(x: F64, y: F64) -> Point { Point { x, y } }

pub fn Point.polar(radius: F64, angle: F64) -> Point {
  Point(radius * angle.cos(), radius * angle.sin())
}

pub fn Point.plus(self, other: Point) -> Point { Point(@x + other.x, @y + other.y) }
pub fn Point.minus(self, other: Point) -> Point { Point(@x - other.x, @y - other.y) }
pub fn Point.times(self, factor: F64) -> Point { Point(@x * factor, @y * factor) }
pub fn Point.length(self) -> F64 { (@x * @x + @y * @y).sqrt() }
pub fn Point.distance_to(self, other: Point) -> F64 { Point(@x - other.x, @y - other.y).length() }

// The point that lies `share` of the way from this one to `other`.
pub fn Point.toward(self, other: Point, share: F64) -> Point {
  Point(@x + (other.x - @x) * share, @y + (other.y - @y) * share)
}

pub fn Point.distance_to_segment(self, from: Point, to: Point) -> F64 {
  dx = to.x - from.x
  dy = to.y - from.y
  along = ((@x - from.x) * dx + (@y - from.y) * dy) / max(dx * dx + dy * dy, 1e-12)
  @distance_to(from.toward(to, along.clamp(0.0, 1.0)))
}
