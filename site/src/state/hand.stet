// Turns the pointers' events into strokes, and moves of the view.
import browser
import ../picture/lens
import ./aiming { spot_of }
import ./dialog_echo
import ./engraving
import ./lamp
import ./looking
import ./pouring

// No other finger was on the page when the latest one landed.
var landed_alone = true

// The window hears a finger wherever it lands, and does so before the stage.
pub fn watch_the_fingers() {
  window.on_pointerdown(
    event => if event.pointer_type == "touch" { note_finger(event.is_primary) },
    capture: true,
  )
}

fn note_finger(is_alone: Bool) {
  @landed_alone = is_alone
  if not is_alone and engraving.holder is some(first) and first.may_be_pinch {
    looking.grab(first.latest)
    engraving.let_go(:canceled)
  }
}

// What a pointer does from when it's pressed.
type Role = ignored | joins_pinch | looks | holds_idly | cuts

// This alone says who may start a cut, and the first line that applies wins.
fn role_of(press: PointerEvent, is_in_corner: Bool) -> Role {
  if pouring.phase == :lifted or press.button != 0 { return :ignored }

  // A browser also gives the stage a finger that only just misses it.
  if looking.is_out_of_view(spot_of(press)) { return :ignored }

  // A finger that still holds the tool has set off, so any other, such as a resting palm, is late.
  held_by = engraving.holder?.landed
  if press.touch and held_by?.touch == true and held_by?.id != press.id { return :ignored }
  if press.touch and looking.pointer_count > 0 { return :joins_pinch }
  if held_by is not none and engraving.is_cutting { return :ignored }
  if is_in_corner or (press.touch and not @landed_alone) { return :looks }
  if engraving.tool_in_effect == :look { return :looks }
  if dialog_echo.is_echo(press) { :holds_idly } else { :cuts }
}

pub fn pointer_down(event: PointerEvent, is_in_corner: Bool = false) {
  role = role_of(event, is_in_corner)
  if role is :looks | :holds_idly | :cuts {
    looking.release_all()
    aiming.point_with(event)
  }

  match role {
    :ignored => {}
    :joins_pinch => looking.grab(event)
    :looks => {
      engraving.end_stroke(:overtaken)
      looking.grab(event)
    }
    :holds_idly => engraving.take_hold(event, none)
    :cuts => engraving.take_hold(event, aiming.cursor)
  }
}

fn is_holder(event: PointerEvent) -> Bool { engraving.holder?.landed.id == event.id }

pub fn pointer_move(event: PointerEvent) {
  lamp.hold_at(spot_of(event))
  if is_holder(event) { return move_tool(event) }
  if engraving.is_cutting { return }
  looking.move(event)
  if looking.pointer_count < 2 { aiming.point_with(event) }
}

fn move_tool(event: PointerEvent) {
  spot = spot_of(event)
  if engraving.is_cutting and looking.is_out_of_view(spot) and engraving.holder is some(held) {
    aiming.aim_at(aiming.tip_under(lens.exit_of(spot_of(held.latest), spot)))
    engraving.move_to(aiming.cursor)
    engraving.end_stroke(:stopped)
  } else {
    aiming.point_with(event)
    engraving.move_to(aiming.cursor)
  }

  engraving.follow_holder(event, is_in_frame: lens.is_in_frame(spot))
}

pub fn pointer_up(event: PointerEvent) {
  looking.release(event)
  if is_holder(event) { engraving.let_go(:lifted) }
}

pub fn pointer_cancel(event: PointerEvent) {
  looking.release(event)
  if is_holder(event) { engraving.let_go(:canceled) }
}

pub fn pointer_leave() {
  lamp.put_back()
  aiming.stop_hovering()
}
