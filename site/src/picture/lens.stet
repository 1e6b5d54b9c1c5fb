// What part of the die is in view. A spot is a place in the stage's frame, and is given as the
// point of the die that's drawn there at 1×.
import extra/gestures { Motion }
import extra/zoomable/zoom { Extent, Zoom }
import ../rules/point { Point }
import ./relief { span }

const most_power = 4.0

// The powers that the buttons step between.
const stops = [1.0, 2.0, most_power]

// The frame runs this far each way from its middle.
const reach = span / 2.0

pub type Lens { zoom: Zoom }
  claim 1.0 <= @zoom.scale <= 4.0
  claim is_within_bounds(@zoom)

spec fn is_within_bounds(view: Zoom) -> Bool {
  margin = 0.5 / view.scale
  margin <= view.x <= 1.0 - margin and margin <= view.y <= 1.0 - margin
}

pub fn Lens.new() -> Lens { Lens { zoom: Zoom() } }

pub fn Lens.power(self) -> F64 { @zoom.scale }
pub fn Lens.is_magnified(self) -> Bool { @power() > 1.0 }
pub fn Lens.is_close(self) -> Bool { @power() >= 2.0 }

fn Lens.middle(self) -> Point { Point(@zoom.x - 0.5, @zoom.y - 0.5).times(span) }

pub fn Lens.point_under(self, spot: Point) -> Point { @middle().plus(spot.times(1.0 / @power())) }

pub fn Lens.spot_of(self, point: Point) -> Point { point.minus(@middle()).times(@power()) }

// The view never goes beyond what 1× shows, by more than a rounding error.
pub proof fn nothing_more_comes_into_view(through: Lens, spot: Point) {
  require spot.x.abs() <= 28.0 and spot.y.abs() <= 28.0

  spec seen = through.point_under(spot)
  claim seen.x.abs() <= 28.0 + 1e-9 and seen.y.abs() <= 28.0 + 1e-9
}

// The point that's found under a spot is the one that's drawn there.
pub proof fn a_point_is_found_where_it_is_drawn(through: Lens, point: Point) {
  require point.x.abs() <= reach and point.y.abs() <= reach

  spec found = through.point_under(through.spot_of(point))
  claim (found.x - point.x).abs() <= 1e-9 and (found.y - point.y).abs() <= 1e-9
}

pub fn Lens.stop_above(self) -> F64? { stops.first_where(stop => stop > @power()) }
pub fn Lens.stop_below(self) -> F64? { stops.last_where(stop => stop < @power()) }

// A power between two stops is never rounded to one, since the tools differ on each side of it.
pub fn Lens.label(self) -> Text {
  var shown = @power()
  if not stops.has(shown) and @stop_below() is some(low) and @stop_above() is some(high) {
    shown = shown.clamp(low + 0.1, high - 0.1)
  }

  digits = shown.to_fixed(1)
  "{digits.strip_suffix(".0") else digits}×"
}

// `width` is the frame's, in the motion's pixels.
pub fn Lens.follow(edit self, motion: Motion, width: F64) {
  frame = Extent(width, width)
  @zoom.follow(motion, frame, frame, most_power)

  // A gesture that comes back to a stop mustn't miss it by a rounding error.
  power = stops.first_where(stop => (stop - @zoom.scale).abs() < 1e-6) else @zoom.scale
  @zoom = within_bounds(power, @zoom.x, @zoom.y)
}

fn within_bounds(power: F64, x: F64, y: F64) -> Zoom {
  require 1.0 <= power <= most_power and 0.0 <= x <= 1.0 and 0.0 <= y <= 1.0
  claim result.scale == power and is_within_bounds(result)

  margin = 0.5 / power
  Zoom(power, x.clamp(margin, 1.0 - margin), y.clamp(margin, 1.0 - margin))
}

pub fn Lens.zoom_to(edit self, power: F64) {
  @follow(Motion { x: reach, y: reach, scale: power / @power() }, span)
}

// Moves no further than it must, to show a point and the cells around it.
pub fn Lens.bring_into_sight(edit self, point: Point) {
  (spot, limit) = (@spot_of(point), reach - 1.5 * @power())
  (dx, dy) = (spot.x.clamp(-limit, limit) - spot.x, spot.y.clamp(-limit, limit) - spot.y)
  @follow(Motion { x: reach, y: reach, dx, dy }, span)
}

pub fn is_in_frame(spot: Point) -> Bool { spot.x.abs() <= reach and spot.y.abs() <= reach }

// Where a straight move from inside the frame leaves it.
pub fn exit_of(inside: Point, outside: Point) -> Point {
  share = min(share_in_frame(inside.x, outside.x), share_in_frame(inside.y, outside.y))
  inside.toward(outside, share)
}

fn share_in_frame(from: F64, to: F64) -> F64 {
  if to.abs() <= reach { 1.0 } else { (to.clamp(-reach, reach) - from) / (to - from) }
}
