// Turns the pointer's and the keyboard's events into strokes, readings, and moves of the loupe and
// the lamp.
import browser
import extra/gestures
import ../picture/image { bench_side }
import ../picture/lens
import ../picture/relief
import ../rules/grid { Cell, Hex }
import ../rules/point { Point }
import ../rules/stroke
import ./closing
import ./engraving
import ./looking
import ./pouring

// Until a finger has gone this many pixels from where it landed, it may be the first of a pinch.
const pinch_slack = 10.0

// `latest` is its last event inside the frame.
data Holder { landed: PointerEvent, latest: PointerEvent, has_set_off: Bool = false }

// The pointer that's cutting. Once it has set off, any other, such as a resting palm, is ignored.
var holder: Holder? = none

// No other finger was on the page when the latest one landed.
var landed_alone = true

// The side that a seal is lit from.
pub var lamp_side = bench_side

// The place that was last pointed at, touched or reached by the keys.
var reached = grid.hex_at(Point {})

// The spot where a mouse or a pen is. A zoom can bring another cell under it.
var hover: Point? = none

// The place that the tool is over.
pub live cursor = if @hover is some(spot) { tip_under(spot) } else { @reached }

var is_reading = false
pub live cell_to_read: Cell? = if @is_reading { @cursor.cell() } else { none }

fn tip_under(spot: Point) -> Hex {
  stroke.tip_at(looking.at_die.point_under(spot), engraving.tool_in_effect.cutter)
}

fn spot_of(event: PointerEvent) -> Point {
  Point(event.x / event.width - 0.5, event.y / event.height - 0.5).times(relief.span)
}

fn aim_at(tip: Hex) {
  @reached = tip
  @hover = none
  @is_reading = true
}

// At 1× there's no more of the die outside the frame, but above it there are cells that can't be
// seen.
fn is_out_of_view(spot: Point) -> Bool {
  looking.shown.is_magnified() and not lens.is_in_frame(spot)
}

fn point_with(event: PointerEvent) {
  spot = spot_of(event)
  if pouring.phase != :lifted and not is_out_of_view(spot) { aim_at(tip_under(spot)) }

  @hover = if event.touch or not lens.is_in_frame(spot) { none } else { spot }
}

pub fn stop_reading() { @is_reading = false }

// A stage that's taken away doesn't hear its pointers lift.
pub fn let_go() {
  @holder = none
  @hover = none
  stop_reading()
}

// The window hears a finger wherever it lands, and does so before the stage.
pub fn watch_the_fingers() {
  window.on_pointerdown(
    event => if event.pointer_type == "touch" { note_finger(event.is_primary) },
    capture: true,
  )
}

fn note_finger(is_alone: Bool) {
  @landed_alone = is_alone
  if not is_alone and @holder is some(first) and first.landed.touch and not first.has_set_off {
    begin_pinch(first.latest)
  }
}

fn begin_pinch(take first: PointerEvent) {
  @holder = none
  engraving.abandon_stroke()
  looking.grab(first)
}

pub fn pointer_down(event: PointerEvent, is_in_corner: Bool = false) {
  if pouring.phase == :lifted or event.button != 0 { return }

  // A browser also gives the stage a finger that only just misses it.
  if is_out_of_view(spot_of(event)) { return }
  if event.touch and @holder is some(first) and first.landed.touch and first.landed.id != event.id {
    return
  }

  if event.touch and looking.pointer_count > 0 {
    looking.grab(event)
  } else if @holder is none or not engraving.is_cutting {
    take_up_tool(event, only_looks: is_in_corner or (event.touch and not @landed_alone))
  }
}

fn take_up_tool(event: PointerEvent, only_looks: Bool) {
  looking.release_all()
  engraving.settle()
  point_with(event)
  if only_looks or engraving.tool_in_effect == :look { return looking.grab(event) }
  @holder = Holder { landed: event, latest: event }
  if not closing.is_echo(event) { engraving.press(@cursor, is_in_doubt: event.touch) }
}

pub fn pointer_move(event: PointerEvent) {
  @lamp_side = spot_of(event)
  if @holder is some(held) and held.landed.id == event.id { return move_tool(held, event) }
  if engraving.is_cutting { return }
  looking.move(event)
  if looking.pointer_count < 2 { point_with(event) }
}

fn move_tool(take held: Holder, event: PointerEvent) {
  spot = spot_of(event)
  if engraving.is_cutting and is_out_of_view(spot) {
    aim_at(tip_under(lens.exit_of(spot_of(held.latest), spot)))
    engraving.move_to(@cursor)
    engraving.raise()
  } else {
    point_with(event)
    engraving.move_to(@cursor)
  }

  if lens.is_in_frame(spot) { held.latest = event }
  distance = Point(event.x, event.y).distance_to(Point(held.landed.x, held.landed.y))
  if distance >= pinch_slack {
    held.has_set_off = true
    engraving.confirm()
  }

  @holder = held
}

pub fn pointer_up(event: PointerEvent) {
  looking.release(event)
  if @holder?.landed.id != event.id { return }
  @holder = none
  engraving.confirm()
  engraving.raise()
}

pub fn pointer_cancel(event: PointerEvent) {
  looking.release(event)
  if @holder?.landed.id != event.id { return }
  @holder = none
  engraving.abandon_stroke()
}

pub fn pointer_leave() {
  @lamp_side = bench_side
  if pouring.phase != :lifted { @reached = @cursor }
  @hover = none
}

pub fn turn_wheel(event: PointerEvent) {
  if pouring.phase == :lifted or event.dy == 0.0 { return }
  event.prevent_default()
  next_stop = if event.dy < 0.0 { looking.at_die.stop_above() } else { looking.at_die.stop_below() }
  if next_stop is none { return }
  engraving.raise()
  looking.follow(gestures.wheel(event, always_zooms: true), event.width)
  point_with(event)
}

pub fn zoom_in() { step_to(looking.at_die.stop_above() else return) }
pub fn zoom_out() { step_to(looking.at_die.stop_below() else return) }

fn step_to(power: F64) {
  engraving.raise()
  looking.zoom_to(power)
}

pub fn key_down(event: KeyEvent) {
  if event.alt or event.meta or event.ctrl { return }
  if pouring.phase == :lifted { carry_lamp(event) } else { guide_tool(event) }
}

fn carry_lamp(event: KeyEvent) {
  degrees = match event.key {
    "ArrowLeft" => -30.0
    "ArrowRight" => 30.0
    else => return
  }

  event.prevent_default()
  @lamp_side = Point.polar(1.0, @lamp_side.y.atan2(@lamp_side.x) + degrees.to_radians())
}

fn guide_tool(event: KeyEvent) {
  match event.key {
    "ArrowUp" => step_along(-1.0)
    "ArrowDown" => step_along(1.0)
    "ArrowLeft" => step_across(-1.0)
    "ArrowRight" => step_across(1.0)
    " " if pouring.phase == :engraving => if not event.repeat { lower_or_raise() }
    "Escape" => engraving.abandon_stroke()
    else => return
  }

  event.prevent_default()
  engraving.move_to(@cursor)
}

// The keys take the tool from the pointer, and the view comes along with it.
fn reach(tip: Hex) {
  aim_at(tip)
  looking.bring_into_sight(tip.center())
}

fn lower_or_raise() {
  reach(@cursor)
  if engraving.is_cutting { engraving.raise() } else { engraving.press(@cursor) }
}

fn step_along(direction: F64) {
  reach(grid.hex_of(grid.cell_at(@cursor.center().plus(Point(0.0, direction)))))
}

// Each column is half a cell out of line with the next, so this steps up and down by turns.
fn step_across(direction: F64) {
  here = @cursor.center()
  reach(grid.hex_of(grid.cell_at(Point(here.x + direction, here.y.floor() + 0.25))))
}
