// Zooming by the wheel, the buttons or the keys, which ends a stroke unless the power can't change.
import browser
import extra/gestures
import ./aiming
import ./engraving
import ./looking
import ./pouring

pub fn turn_wheel(event: PointerEvent) {
  if pouring.phase == :lifted or event.dy == 0.0 { return }
  event.prevent_default()
  next_stop = if event.dy < 0.0 { looking.at_die.stop_above() } else { looking.at_die.stop_below() }
  if next_stop is none { return }
  engraving.end_stroke(:stopped)
  looking.follow(gestures.wheel(event, always_zooms: true), event.width)
  aiming.point_with(event)
}

pub fn step_in() { step_to(looking.at_die.stop_above() else return) }
pub fn step_out() { step_to(looking.at_die.stop_below() else return) }

fn step_to(power: F64) {
  engraving.end_stroke(:stopped)
  looking.zoom_to(power)
}
