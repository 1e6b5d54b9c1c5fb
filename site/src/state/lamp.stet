// The lamp that lights a seal. The pointer or the keys carry it round.
import ../picture/image { bench_side }
import ../rules/point { Point }

// The side that the light comes from.
pub var side = bench_side

pub fn hold_at(spot: Point) { @side = spot }
pub fn put_back() { @side = bench_side }

pub fn turn(degrees: F64) {
  @side = Point.polar(1.0, @side.y.atan2(@side.x) + degrees.to_radians())
}
