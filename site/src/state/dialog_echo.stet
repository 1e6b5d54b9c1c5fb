// If a dialog is closed by a double click or tap, its second press lands on the die behind. This
// tells such an echo from a press that's meant to cut.
import browser
import ../rules/point { Point }

const echo_pixels = 30.0
const echo_milliseconds = 500.0

// A dialog doesn't say what closed it. That's the latest click or tap, unless a key has come since.
var latest: PointerEvent? = none
var closer: PointerEvent? = none

pub fn note_click(lift: PointerEvent) { @latest = lift }

// A dialog keeps its keys from the page, but not from the window.
pub fn watch_the_keys() { window.on_keydown(_ => @latest = none, capture: true) }

pub fn note_dialog_closed() {
  if @latest is some(click) { @closer = click }
}

pub fn is_echo(press: PointerEvent) -> Bool {
  @closer is some(click)
    and press.time_stamp - click.time_stamp <= echo_milliseconds
    and place_of(press).distance_to(place_of(click)) <= echo_pixels
}

fn place_of(event: PointerEvent) -> Point { Point(event.client_x, event.client_y) }
