// The die as the player has cut it, and the tool in their hand.
import extra/undo as undoing
import ../rules/die { Die, Tool }
import ../rules/grid { Cell, Hex }
import ../rules/point { Point }
import ../rules/stroke { Stroke }
import ./looking
import ./pouring
import ./saves

const no_die = Die(grid.cell_at(Point {}), [])

// What the player can take in hand.
pub table Implement | cutter: Tool? {
  wide              | :wide
  narrow            | :narrow
  burnish           | :burnish
  look              | none
}

pub var tool = Implement.wide

var order_key = ""
var blank = no_die
var finished = no_die
var stroke: Stroke? = none
var history = undoing.History<Die>.new(max_steps: 200)

// A finger's stroke is in doubt while the finger may yet be the first of a pinch. If it's raised
// meanwhile, it goes no further, but waits to be confirmed before it's kept.
var is_in_doubt = false
var waiting: Stroke? = none

// This includes a stroke that's under way or waiting.
pub live die = with_stroke(@finished, @stroke else @waiting)
pub live is_cutting = @stroke is not none or @waiting is not none

// While the die holds wax, every tool acts as Look.
pub live tool_in_effect = if pouring.phase == :engraving { @tool } else { Implement.look }
pub live can_undo = @history.can_undo()
pub live can_redo = @history.can_redo()

// The die that made the seal in the cabinet.
live best = saves.seals.get(@order_key)?.grooves.cut_into(@blank)
pub live can_restore = @best is some(kept) and kept != @die

// The tool that's shown is the one that cuts, and is as broad as it's shown.
tested claim if @stroke is some(it) {
  it.tool == @tool.cutter and it.is_close == looking.shown.is_close()
}

fn with_stroke(take base: Die, pass: Stroke?) -> Die {
  if pass is some(it) { base.engrave(it.covered(), it.tool) }
  base
}

pub fn begin(key: Str, take uncut: Die) {
  @order_key = key
  @blank = uncut
  catch_up()
  abandon_stroke()
  @tool = :wide
  @history.clear()
}

// Another tab may be cutting the same die. If this one kept its own copy, or its steps to undo,
// its next save would wipe out that tab's grooves. A die that holds wax catches up when it's recut.
task follow_other_tabs {
  run while pouring.phase == :engraving
  restart on saves.draft_for(@order_key)

  loop {
    catch_up()
    await Window.wait_for(["visibilitychange"])
  }
}

fn catch_up() {
  saves.read_again()
  saved = saves.draft_for(@order_key).cut_into(@blank)
  if saved != @finished {
    @finished = saved
    @history.clear()
  }
}

pub fn choose(chosen: Implement) {
  if chosen != @tool { raise() }
  @tool = chosen
}

pub fn press(tip: Hex, is_in_doubt: Bool = false) {
  settle()
  @is_in_doubt = is_in_doubt
  if @tool_in_effect.cutter is some(cutter) {
    @stroke = Stroke(cutter, tip, is_close: looking.shown.is_close())
  }
}

pub fn move_to(tip: Hex) {
  if @stroke?.path.last() != tip and edit @stroke is some(it) { it.move_to(tip) }
}

pub fn raise() {
  ended = @stroke.take() else return
  if @is_in_doubt { @waiting = ended } else { apply(ended.covered(), ended.tool) }
}

pub fn confirm() {
  @is_in_doubt = false
  if @waiting.take() is some(it) { apply(it.covered(), it.tool) }
}

// This is for what can't wait for a finger, so a stroke that's still in doubt is dropped.
pub fn settle() {
  raise()
  abandon_stroke()
}

// A stroke is saved only once it's raised, and a page that's hidden may never be shown again.
task raise_on_leaving {
  loop {
    await Window.wait_for(["pagehide", "visibilitychange"])
    raise()
  }
}

pub fn abandon_stroke() {
  @stroke = none
  @waiting = none
}

pub fn clear() {
  abandon_stroke()
  apply(grid.cells_where(grid.is_on_face), :burnish)
}

pub fn restore_best() {
  settle()
  catch_up()
  kept = @best else return
  @history.change(edit @finished, it => it = kept)
  save()
}

fn apply(cells: [Cell], used: Tool) {
  catch_up()
  @history.change(edit @finished, it => it.engrave(cells, used))
  save()
}

fn save() { saves.keep_draft(@order_key, @finished) }

// In the middle of a stroke, that stroke is what gets undone.
pub fn undo() {
  catch_up()
  if @is_cutting { abandon_stroke() } else if @history.undo(edit @finished) { save() }
}

pub fn redo() {
  catch_up()
  if not @is_cutting and @history.redo(edit @finished) { save() }
}
