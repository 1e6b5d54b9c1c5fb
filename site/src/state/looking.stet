// The view through the loupe, and the pointers that are moving it. It's never saved, so each tab
// has its own.
import extra/gestures { Motion, Pointers }
import ../picture/lens { Lens }
import ../rules/point { Point }
import ./pouring

// The view that a pinch began with, and all that its fingers have done since. Fingers are heard by
// turns, so if each turn stopped at the lens's limits, a steady drag would change the power.
data Pinch { from: Lens, motion: Motion }

pub var at_die = Lens()

var pointers = Pointers()
var pinch: Pinch? = none

// A seal is always shown whole, and the view of its die waits for the next recut.
pub live shown = if pouring.phase == :lifted { Lens() } else { @at_die }
pub live pointer_count = @pointers.count()

// At 1× there's no more of the die outside the frame, but above it there are cells that can't be
// seen.
pub fn is_out_of_view(spot: Point) -> Bool { @shown.is_magnified() and not lens.is_in_frame(spot) }

pub fn reset() {
  @at_die = Lens()
  release_all()
}

pub fn zoom_to(power: F64) {
  @pinch = none
  @at_die.zoom_to(power)
}

pub fn bring_into_sight(point: Point) {
  @pinch = none
  @at_die.bring_into_sight(point)
}

pub fn follow(motion: Motion, width: F64) {
  @pinch = none
  @at_die.follow(motion, width)
}

pub fn grab(event: PointerEvent) {
  @pinch = none
  @pointers.press(event)
}

pub fn release(event: PointerEvent) {
  @pinch = none
  @pointers.cancel(event)
}

pub fn release_all() { @pointers = Pointers() }

pub fn move(event: PointerEvent) {
  step = @pointers.move(event) else return
  if pouring.phase == :lifted { return }
  if step.pointer_count < 2 { return follow(step, event.width) }
  var whole = @pinch.take() else Pinch { from: @at_die, motion: Motion { x: 0.0, y: 0.0 } }
  whole.motion = Motion {
    ..step,
    dx: whole.motion.dx + step.dx,
    dy: whole.motion.dy + step.dy,
    scale: whole.motion.scale * step.scale,
  }

  @at_die = whole.from
  @at_die.follow(whole.motion, event.width)
  @pinch = whole
}
