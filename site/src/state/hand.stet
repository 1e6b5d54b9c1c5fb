// Turns the pointer's events into strokes.
import ../picture/relief
import ../rules/grid { Cell }
import ../rules/point { Point }
import ./engraving
import ./pouring

// The pointer that's cutting. Any other, such as a resting palm, is ignored.
var holder: Int? = none

// Where the pointer is, while it's over the signet.
pub var hover: Point? = none

fn point_of(event: PointerEvent) -> Point {
  Point(event.x / event.width - 0.5, event.y / event.height - 0.5).times(relief.span)
}

pub fn pointer_down(event: PointerEvent) {
  if pouring.phase != :engraving or event.button != 0 { return }
  if @holder is not none and engraving.is_cutting { return }
  @holder = event.id
  engraving.press(grid.cell_at(point_of(event)))
}

pub fn pointer_move(event: PointerEvent) {
  @hover = point_of(event)
  if @holder == event.id { engraving.move_to(grid.cell_at(point_of(event))) }
}

pub fn pointer_up(event: PointerEvent) {
  if @holder != event.id { return }
  @holder = none
  engraving.raise()
}

pub fn pointer_cancel(event: PointerEvent) {
  if @holder != event.id { return }
  @holder = none
  engraving.abandon_stroke()
}

pub fn pointer_leave() { @hover = none }
