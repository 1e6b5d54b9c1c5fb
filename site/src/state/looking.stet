// The view through the loupe. It's never saved, so each tab has its own.
import extra/gestures { Motion }
import ../picture/lens { Lens }
import ../rules/point { Point }
import ./pouring

pub var at_die = Lens()

// A seal is always shown whole, and the view of its die waits for the next recut.
pub live shown = if pouring.phase == :lifted { Lens() } else { @at_die }

pub fn reset() { @at_die = Lens() }

pub fn zoom_to(power: F64) { @at_die.zoom_to(power) }

pub fn follow(motion: Motion, width: F64) {
  if pouring.phase != :lifted { @at_die.follow(motion, width) }
}

pub fn bring_into_sight(point: Point) { @at_die.bring_into_sight(point) }
