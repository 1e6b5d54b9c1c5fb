// The tool in the player's hand, and the life of its stroke. A stroke begins with `take_hold` or
// `lower_or_raise`. Whatever ends it says only why, and `outcome_of` decides what becomes of it.
import browser
import ../rules/die { Die, Tool }
import ../rules/grid { Hex }
import ../rules/point { Point }
import ../rules/stroke { Stroke }
import ./draft
import ./looking
import ./pouring

// Until a finger has gone this many pixels from where it landed, it may be the first of a pinch.
const pinch_slack = 10.0

// What the player can take in hand.
pub table Implement | cutter: Tool? {
  wide              | :wide
  narrow            | :narrow
  burnish           | :burnish
  look              | none
}

// The pointer that's holding the tool down. `latest` is its last event inside the frame.
pub data Holder { landed: PointerEvent, latest: PointerEvent, may_be_pinch: Bool }

// A stroke that's shown, but not yet kept. One that's waiting has ended, and goes no further.
data Pass { stroke: Stroke, is_by_holder: Bool, is_waiting: Bool = false }

pub type Ending =
  // The pointer that held the tool has lifted.
  | lifted
  // Space, a zoom, the view's edge or the like has stopped the stroke.
  | stopped
  // Something that can't wait for a finger needs the die now, such as a pour.
  | overtaken
  | canceled

type Outcome = kept | waits | dropped

// A stroke is in doubt while the finger that made it may yet be the first of a pinch.
table outcome_of(ending: Ending, is_in_doubt: Bool) -> Outcome {
  :canceled  | _    => :dropped
  :overtaken | true => :dropped
  :stopped   | true => :waits
  _          | _    => :kept
}

pub var tool = Implement.wide
pub var holder: Holder? = none
var pass: Pass? = none

// This includes a stroke that's under way or waiting.
pub live die = with_stroke(draft.die, @pass?.stroke)
pub live is_cutting = @pass is not none
live is_in_doubt = @pass?.is_by_holder == true and @holder?.may_be_pinch == true

// While the die holds wax, every tool acts as Look.
pub live tool_in_effect = if pouring.phase == :engraving { @tool } else { Implement.look }
pub live can_restore = draft.best is some(kept) and kept != @die

// The tool that's shown is the one that cuts, and is as broad as it's shown.
tested claim if @pass is some(it) and not it.is_waiting {
  it.stroke.tool == @tool.cutter and it.stroke.is_close == looking.shown.is_close()
}

fn with_stroke(take base: Die, unkept: Stroke?) -> Die {
  if unkept is some(it) { base.engrave(it.covered(), it.tool) }
  base
}

// With no `tip`, the pointer holds the tool without cutting.
pub fn take_hold(press: PointerEvent, tip: Hex?) {
  end_stroke(:overtaken)
  @holder = Holder { landed: press, latest: press, may_be_pinch: press.touch }
  if tip is some(start) { start_stroke(start, is_by_holder: true) }
}

// This is what Space does.
pub fn lower_or_raise(tip: Hex) {
  if @is_cutting { end_stroke(:stopped) } else { start_stroke(tip, is_by_holder: false) }
}

fn start_stroke(tip: Hex, is_by_holder: Bool) {
  cutter = @tool_in_effect.cutter else return
  @pass = Pass { stroke: Stroke(cutter, tip, is_close: looking.shown.is_close()), is_by_holder }
}

pub fn move_to(tip: Hex) {
  is_moving = @pass is some(it) and not it.is_waiting and it.stroke.path.last() != tip
  if is_moving and edit @pass is some(moving) { moving.stroke.move_to(tip) }
}

// A finger that has set off is no pinch, so a stroke that was waiting on it is kept.
pub fn follow_holder(move: PointerEvent, is_in_frame: Bool) {
  if edit @holder is some(held) {
    if is_in_frame { held.latest = move }
    distance = Point(move.x, move.y).distance_to(Point(held.landed.x, held.landed.y))
    if distance >= pinch_slack { held.may_be_pinch = false }
  }

  if @pass?.is_waiting == true and not @is_in_doubt { keep_stroke() }
}

pub fn end_stroke(ending: Ending) {
  if not @is_cutting { return }
  match outcome_of(ending, @is_in_doubt) {
    :kept => keep_stroke()
    :waits => if edit @pass is some(it) { it.is_waiting = true }
    :dropped => @pass = none
  }
}

// Ends the holder's hold, and its stroke too.
pub fn let_go(ending: Ending) {
  end_stroke(ending)
  @holder = none
}

fn keep_stroke() {
  if @pass.take() is some(it) { draft.engrave(it.stroke.covered(), it.stroke.tool) }
}

// A stroke is saved only once it's kept, and a page that's hidden may never be shown again.
task stop_on_leaving {
  loop {
    await Window.wait_for(["pagehide", "visibilitychange"])
    end_stroke(:stopped)
  }
}

pub fn begin(key: Str, take uncut: Die) {
  end_stroke(:canceled)
  draft.open(key, uncut)
  @tool = :wide
}

pub fn choose(chosen: Implement) {
  if chosen != @tool { end_stroke(:stopped) }
  @tool = chosen
}

pub fn clear() {
  end_stroke(:canceled)
  draft.engrave(grid.cells_where(grid.is_on_face), :burnish)
}

pub fn restore_best() {
  end_stroke(:overtaken)
  draft.restore_best()
}

// In the middle of a stroke, that stroke is what gets undone, and nothing can be redone. Either
// command still takes up what another tab has saved.
pub fn undo() {
  if not @is_cutting { return draft.undo() }
  end_stroke(:canceled)
  draft.catch_up()
}

pub fn redo() {
  if @is_cutting { draft.catch_up() } else { draft.redo() }
}
