// The die as its finished strokes have left it. This is what's saved, undone and shared with other
// tabs.
import extra/undo as undoing
import ../rules/die { Die, Tool }
import ../rules/grid { Cell }
import ../rules/point { Point }
import ./pouring
import ./saves

const no_die = Die(grid.cell_at_clamped(Point {}), [])

var order_key = ""
var blank = no_die
pub var die = no_die
var history = undoing.History<Die>.new(max_steps: 200)

pub live can_undo = @history.can_undo()
pub live can_redo = @history.can_redo()

// The die that made the seal in the cabinet.
pub live best = saves.seals.get(@order_key)?.grooves.cut_into(@blank)

pub fn open(key: Str, take uncut: Die) {
  @order_key = key
  @blank = uncut
  catch_up()
  @history.clear()
}

// Another tab may be cutting the same die. If this one kept its own copy, or its steps to undo,
// its next save would wipe out that tab's grooves. A die that holds wax catches up when it's recut.
task follow_other_tabs {
  run while pouring.phase == :engraving
  restart on saves.draft_for(@order_key)

  loop {
    catch_up()
    await Window.wait_for(["visibilitychange"])
  }
}

// Every change below starts with this.
pub fn catch_up() {
  saves.read_again()
  saved = saves.draft_for(@order_key).cut_into(@blank)
  if saved != @die {
    @die = saved
    @history.clear()
  }
}

pub fn engrave(cells: [Cell], tool: Tool) {
  catch_up()
  @history.change(edit @die, it => it.engrave(cells, tool))
  save()
}

pub fn restore_best() {
  catch_up()
  kept = @best else return
  @history.change(edit @die, it => it = kept)
  save()
}

pub fn undo() {
  catch_up()
  if @history.undo(edit @die) { save() }
}

pub fn redo() {
  catch_up()
  if @history.redo(edit @die) { save() }
}

fn save() { saves.keep_draft(@order_key, @die) }
