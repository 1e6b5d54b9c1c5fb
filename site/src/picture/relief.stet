// A height for each pixel of a square picture. Heights are in cells, as all other lengths are, so
// a picture looks the same at any size.
import ../rules/point { Point }

// A picture is this many cells across, which leaves room round the die for the seal's lip.
pub const span = 56.0

pub data Relief { size: Int, heights: List<F64> }

pub fn Relief.new(size: Int) -> Relief { Relief { size, heights: List.filled(size * size, 0.0) } }

// Visits each pixel whose center is in a box, or within `margin` of it.
pub fn each_pixel(size: Int, a: Point, b: Point, margin: F64, visit: fn(Int, Point)) {
  (left, right) = (pixel_at(size, min(a.x, b.x) - margin), pixel_at(size, max(a.x, b.x) + margin))
  (top, bottom) = (pixel_at(size, min(a.y, b.y) - margin), pixel_at(size, max(a.y, b.y) + margin))
  step = span / F64(size)
  first = (step - span) / 2.0
  for row in top..=bottom {
    for column in left..=right {
      visit(row * size + column, Point(first + F64(column) * step, first + F64(row) * step))
    }
  }
}

pub fn each_pixel_near(size: Int, center: Point, reach: F64, visit: fn(Int, Point)) {
  each_pixel(size, center, center, reach, visit)
}

// The outermost pixels are never visited, so every pixel that is has four neighbors.
fn pixel_at(size: Int, position: F64) -> Int {
  ((position / span + 0.5) * F64(size)).to_int_clamped(1, size - 2)
}

// Raises a rounded cord between two points.
pub fn Relief.add_cord(edit self, from: Point, to: Point, radius: F64, height: F64) {
  each_pixel(@size, from, to, radius, (index, point) => {
    across = point.distance_to_segment(from, to) / radius
    @heights[index] = max(@heights[index], height * (1.0 - across * across))
  })
}

pub fn Relief.add_line(edit self, line: [Point], radius: F64, height: F64) {
  for i in 1..line.size { @add_cord(line[i - 1], line[i], radius, height) }
}

// Averages each height with those within `reach` cells of it.
pub fn Relief.blurred(self, reach: F64) -> Relief {
  pixels = (reach * F64(@size) / span).round().to_int_clamped(0, @size / 2 - 1)
  @blurred_and_turned(pixels).blurred_and_turned(pixels)
}

// Blurs the rows and writes them as columns, so doing it twice blurs both ways.
fn Relief.blurred_and_turned(self, reach: Int) -> Relief {
  var turned = Relief(@size)
  for row in 0..@size {
    start = row * @size
    var sum = 0.0
    for ahead in 0..@size + reach {
      if ahead < @size { sum += @heights[start + ahead] }
      if ahead > 2 * reach { sum -= @heights[start + ahead - 2 * reach - 1] }
      if ahead >= reach {
        turned.heights[(ahead - reach) * @size + row] = sum / F64(2 * reach + 1)
      }
    }
  }

  turned
}

// How steeply the surface rises to the right, and downward.
pub fn Relief.slope(self, index: Int) -> Point {
  scale = F64(@size) / span / 2.0
  Point(
    (@heights[index + 1] - @heights[index - 1]) * scale,
    (@heights[index + @size] - @heights[index - @size]) * scale,
  )
}

// Goes smoothly from 0 to 1 as `value` goes from `from` to `to`.
pub fn ease(value: F64, from: F64, to: F64) -> F64 {
  share = ((value - from) / (to - from)).clamp(0.0, 1.0)
  share * share * (3.0 - 2.0 * share)
}
