// Turns the pointer's and the keyboard's events into strokes, readings and moves of the lamp.
import ../picture/image { bench_side }
import ../picture/relief
import ../rules/grid { Cell }
import ../rules/point { Point }
import ./engraving
import ./pouring

// The pointer that's cutting. Any other, such as a resting palm, is ignored.
var holder: Int? = none

// The side that a seal is lit from.
pub var lamp_side = bench_side

// The cell that the tool is over.
pub var cursor = grid.cell_at(Point {})

var is_reading = false
pub live cell_to_read: Cell? = if @is_reading { @cursor } else { none }

fn aim_at(point: Point) {
  @cursor = grid.cell_at(point)
  @is_reading = true
}

pub fn stop_reading() { @is_reading = false }

fn point_of(event: PointerEvent) -> Point {
  Point(event.x / event.width - 0.5, event.y / event.height - 0.5).times(relief.span)
}

pub fn pointer_down(event: PointerEvent) {
  if pouring.phase == :lifted or event.button != 0 { return }
  if @holder is not none and engraving.is_cutting { return }
  @holder = event.id
  aim_at(point_of(event))
  if pouring.phase == :engraving { engraving.press(@cursor) }
}

pub fn pointer_move(event: PointerEvent) {
  @lamp_side = point_of(event)
  if pouring.phase == :lifted or (engraving.is_cutting and @holder != event.id) { return }
  aim_at(point_of(event))
  engraving.move_to(@cursor)
}

pub fn pointer_up(event: PointerEvent) {
  if @holder != event.id { return }
  @holder = none
  engraving.raise()
}

pub fn pointer_cancel(event: PointerEvent) {
  if @holder != event.id { return }
  @holder = none
  engraving.abandon_stroke()
}

pub fn pointer_leave() { @lamp_side = bench_side }

pub fn key_down(event: KeyEvent) {
  if event.alt or event.meta or event.ctrl { return }
  if pouring.phase == :lifted { carry_lamp(event) } else { guide_tool(event) }
}

fn carry_lamp(event: KeyEvent) {
  degrees = match event.key {
    "ArrowLeft" => -30.0
    "ArrowRight" => 30.0
    else => return
  }

  event.prevent_default()
  @lamp_side = Point.polar(1.0, @lamp_side.y.atan2(@lamp_side.x) + degrees.to_radians())
}

fn guide_tool(event: KeyEvent) {
  match event.key {
    "ArrowUp" => step_along(-1.0)
    "ArrowDown" => step_along(1.0)
    "ArrowLeft" => step_across(-1.0)
    "ArrowRight" => step_across(1.0)
    " " if pouring.phase == :engraving => if not event.repeat { lower_or_raise() }
    "Escape" => engraving.abandon_stroke()
    else => return
  }

  event.prevent_default()
  engraving.move_to(@cursor)
}

fn lower_or_raise() {
  if engraving.is_cutting { engraving.raise() } else { engraving.press(@cursor) }
}

fn step_along(direction: F64) { aim_at(grid.center_of(@cursor).plus(Point(0.0, direction))) }

// Each column is half a cell out of line with the next, so this steps up and down by turns.
fn step_across(direction: F64) {
  here = grid.center_of(@cursor)
  aim_at(Point(here.x + direction, here.y.floor() + 0.25))
}
