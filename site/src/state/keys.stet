// The keys that work while the stage has the focus. The page's shortcuts are in views/help.stet.
import browser
import ../rules/grid { Hex }
import ../rules/point { Point }
import ./aiming
import ./engraving
import ./lamp
import ./looking
import ./pouring

pub fn key_down(event: KeyEvent) {
  if event.alt or event.meta or event.ctrl { return }
  if pouring.phase == :lifted { carry_lamp(event) } else { guide_tool(event) }
}

fn carry_lamp(event: KeyEvent) {
  degrees = match event.key {
    "ArrowLeft" => -30.0
    "ArrowRight" => 30.0
    else => return
  }

  event.prevent_default()
  lamp.turn(degrees)
}

fn guide_tool(event: KeyEvent) {
  match event.key {
    "ArrowUp" => step_along(-1.0)
    "ArrowDown" => step_along(1.0)
    "ArrowLeft" => step_across(-1.0)
    "ArrowRight" => step_across(1.0)
    " " if pouring.phase == :engraving => if not event.repeat { lower_or_raise() }
    "Escape" => engraving.end_stroke(:canceled)
    else => return
  }

  event.prevent_default()
  engraving.move_to(aiming.cursor)
}

// The keys take the tool from the pointer, and the view comes along with it.
fn reach(tip: Hex) {
  aiming.aim_at(tip)
  looking.bring_into_sight(tip.center())
}

fn lower_or_raise() {
  reach(aiming.cursor)
  engraving.lower_or_raise(aiming.cursor)
}

fn step_along(direction: F64) {
  reach(grid.hex_at_clamped(aiming.cursor.center().plus(Point(0.0, direction))))
}

// Each column is half a cell out of line with the next, so this steps up and down by turns.
fn step_across(direction: F64) {
  here = aiming.cursor.center()
  reach(grid.hex_at_clamped(Point(here.x + direction, here.y.floor() + 0.25)))
}
