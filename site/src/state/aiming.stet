// The place that the tool is over, and the cell that's read there.
import browser
import ../picture/lens
import ../picture/relief
import ../rules/grid { Cell, Hex }
import ../rules/point { Point }
import ../rules/stroke
import ./engraving
import ./looking
import ./pouring

// The place that was last pointed at, touched or reached by the keys.
var reached = grid.hex_at(Point {})

// The spot where a mouse or a pen is. A zoom can bring another cell under it.
var hover: Point? = none

var is_reading = false

pub live cursor = if @hover is some(spot) { tip_under(spot) } else { @reached }
pub live cell_to_read: Cell? = if @is_reading { @cursor.cell() } else { none }

pub fn spot_of(event: PointerEvent) -> Point {
  Point(event.x / event.width - 0.5, event.y / event.height - 0.5).times(relief.span)
}

pub fn tip_under(spot: Point) -> Hex {
  stroke.tip_at(looking.at_die.point_under(spot), engraving.tool_in_effect.cutter)
}

pub fn aim_at(tip: Hex) {
  @reached = tip
  @hover = none
  @is_reading = true
}

pub fn point_with(event: PointerEvent) {
  spot = spot_of(event)
  if pouring.phase != :lifted and not looking.is_out_of_view(spot) { aim_at(tip_under(spot)) }

  @hover = if event.touch or not lens.is_in_frame(spot) { none } else { spot }
}

// The tool stays where the pointer left it.
pub fn stop_hovering() {
  if pouring.phase != :lifted { @reached = @cursor }
  @hover = none
}

pub fn stop_reading() { @is_reading = false }

pub fn forget_pointer() {
  @hover = none
  stop_reading()
}
