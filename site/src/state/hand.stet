// Turns the pointers' events into strokes, and moves of the view.
import browser
import ../picture/lens
import ../rules/point { Point }
import ./aiming { spot_of }
import ./closing
import ./engraving
import ./lamp
import ./looking
import ./pouring

// Until a finger has gone this many pixels from where it landed, it may be the first of a pinch.
const pinch_slack = 10.0

// `latest` is its last event inside the frame.
data Holder { landed: PointerEvent, latest: PointerEvent, has_set_off: Bool = false }

// The pointer that's cutting. Once it has set off, any other, such as a resting palm, is ignored.
var holder: Holder? = none

// No other finger was on the page when the latest one landed.
var landed_alone = true

// A stage that's taken away doesn't hear its pointers lift.
pub fn let_go() {
  @holder = none
  aiming.forget_pointer()
}

// The window hears a finger wherever it lands, and does so before the stage.
pub fn watch_the_fingers() {
  window.on_pointerdown(
    event => if event.pointer_type == "touch" { note_finger(event.is_primary) },
    capture: true,
  )
}

fn note_finger(is_alone: Bool) {
  @landed_alone = is_alone
  if not is_alone and @holder is some(first) and first.landed.touch and not first.has_set_off {
    begin_pinch(first.latest)
  }
}

fn begin_pinch(take first: PointerEvent) {
  @holder = none
  engraving.abandon_stroke()
  looking.grab(first)
}

pub fn pointer_down(event: PointerEvent, is_in_corner: Bool = false) {
  if pouring.phase == :lifted or event.button != 0 { return }

  // A browser also gives the stage a finger that only just misses it.
  if looking.is_out_of_view(spot_of(event)) { return }
  if event.touch and @holder is some(first) and first.landed.touch and first.landed.id != event.id {
    return
  }

  if event.touch and looking.pointer_count > 0 {
    looking.grab(event)
  } else if @holder is none or not engraving.is_cutting {
    take_up_tool(event, only_looks: is_in_corner or (event.touch and not @landed_alone))
  }
}

fn take_up_tool(event: PointerEvent, only_looks: Bool) {
  looking.release_all()
  engraving.settle()
  aiming.point_with(event)
  if only_looks or engraving.tool_in_effect == :look { return looking.grab(event) }
  @holder = Holder { landed: event, latest: event }
  if not closing.is_echo(event) { engraving.press(aiming.cursor, is_in_doubt: event.touch) }
}

pub fn pointer_move(event: PointerEvent) {
  lamp.hold_at(spot_of(event))
  if @holder is some(held) and held.landed.id == event.id { return move_tool(held, event) }
  if engraving.is_cutting { return }
  looking.move(event)
  if looking.pointer_count < 2 { aiming.point_with(event) }
}

fn move_tool(take held: Holder, event: PointerEvent) {
  spot = spot_of(event)
  if engraving.is_cutting and looking.is_out_of_view(spot) {
    aiming.aim_at(aiming.tip_under(lens.exit_of(spot_of(held.latest), spot)))
    engraving.move_to(aiming.cursor)
    engraving.raise()
  } else {
    aiming.point_with(event)
    engraving.move_to(aiming.cursor)
  }

  if lens.is_in_frame(spot) { held.latest = event }
  distance = Point(event.x, event.y).distance_to(Point(held.landed.x, held.landed.y))
  if distance >= pinch_slack {
    held.has_set_off = true
    engraving.confirm()
  }

  @holder = held
}

pub fn pointer_up(event: PointerEvent) {
  looking.release(event)
  if @holder?.landed.id != event.id { return }
  @holder = none
  engraving.confirm()
  engraving.raise()
}

pub fn pointer_cancel(event: PointerEvent) {
  looking.release(event)
  if @holder?.landed.id != event.id { return }
  @holder = none
  engraving.abandon_stroke()
}

pub fn pointer_leave() {
  lamp.put_back()
  aiming.stop_hovering()
}
