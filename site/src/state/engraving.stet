// The die as the player has cut it, and the tool in their hand.
import ../rules/die { Die, Tool }
import ../rules/grid { Hex }
import ../rules/stroke { Stroke }
import ./draft
import ./looking
import ./pouring

// What the player can take in hand.
pub table Implement | cutter: Tool? {
  wide              | :wide
  narrow            | :narrow
  burnish           | :burnish
  look              | none
}

pub var tool = Implement.wide

var stroke: Stroke? = none

// A finger's stroke is in doubt while the finger may yet be the first of a pinch. If it's raised
// meanwhile, it goes no further, but waits to be confirmed before it's kept.
var is_in_doubt = false
var waiting: Stroke? = none

// This includes a stroke that's under way or waiting.
pub live die = with_stroke(draft.die, @stroke else @waiting)
pub live is_cutting = @stroke is not none or @waiting is not none

// While the die holds wax, every tool acts as Look.
pub live tool_in_effect = if pouring.phase == :engraving { @tool } else { Implement.look }
pub live can_restore = draft.best is some(kept) and kept != @die

// The tool that's shown is the one that cuts, and is as broad as it's shown.
tested claim if @stroke is some(it) {
  it.tool == @tool.cutter and it.is_close == looking.shown.is_close()
}

fn with_stroke(take base: Die, pass: Stroke?) -> Die {
  if pass is some(it) { base.engrave(it.covered(), it.tool) }
  base
}

pub fn begin(key: Str, take uncut: Die) {
  draft.open(key, uncut)
  abandon_stroke()
  @tool = :wide
}

pub fn choose(chosen: Implement) {
  if chosen != @tool { raise() }
  @tool = chosen
}

pub fn press(tip: Hex, is_in_doubt: Bool = false) {
  settle()
  @is_in_doubt = is_in_doubt
  if @tool_in_effect.cutter is some(cutter) {
    @stroke = Stroke(cutter, tip, is_close: looking.shown.is_close())
  }
}

pub fn move_to(tip: Hex) {
  if @stroke?.path.last() != tip and edit @stroke is some(it) { it.move_to(tip) }
}

pub fn raise() {
  ended = @stroke.take() else return
  if @is_in_doubt { @waiting = ended } else { draft.engrave(ended.covered(), ended.tool) }
}

pub fn confirm() {
  @is_in_doubt = false
  if @waiting.take() is some(it) { draft.engrave(it.covered(), it.tool) }
}

// This is for what can't wait for a finger, so a stroke that's still in doubt is dropped.
pub fn settle() {
  raise()
  abandon_stroke()
}

// A stroke is saved only once it's raised, and a page that's hidden may never be shown again.
task raise_on_leaving {
  loop {
    await Window.wait_for(["pagehide", "visibilitychange"])
    raise()
  }
}

pub fn abandon_stroke() {
  @stroke = none
  @waiting = none
}

pub fn clear() {
  abandon_stroke()
  draft.engrave(grid.cells_where(grid.is_on_face), :burnish)
}

pub fn restore_best() {
  settle()
  draft.restore_best()
}

// In the middle of a stroke, that stroke is what gets undone, and nothing can be redone. Either
// command still takes up what another tab has saved.
pub fn undo() {
  if not @is_cutting { return draft.undo() }
  abandon_stroke()
  draft.catch_up()
}

pub fn redo() {
  if @is_cutting { draft.catch_up() } else { draft.redo() }
}
