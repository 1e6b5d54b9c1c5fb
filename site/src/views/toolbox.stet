// The engraver's tools.
import icons { Icon }
import ../state/bench
import ../state/draft
import ../state/engraving { Implement }

pub table name_of(tool: Implement) -> Str {
  :wide    => "Wide"
  :narrow  => "Narrow"
  :burnish => "Burnish"
  :look    => "Look"
}

table use_of(tool: Implement) -> Str {
  :wide    => "For runners. Wax races through and stays hot. Two scars a cell."
  :narrow  => "For vents. Air passes freely, but wax crawls and soon sets. One scar a cell."
  :burnish => "Rubs grooves out, and their scars with them."
  :look    => "Drags the magnified view about, and reads cells. It never cuts."
}

pub view Toolbox() {
  <section class="toolbox" aria-label="Tools">
    <div class="tools">
      for tool in Implement.all {
        <button aria-pressed={engraving.tool == tool} on.click={engraving.choose(tool)}>
          <span class="nib nib-{tool.name}"></span>
          {name_of(tool)}
        </button>
      }
    </div>
    <p class="muted">{use_of(engraving.tool)}</p>
    <div class="edits">
      <button class="ghost small" disabled={not draft.can_undo} on.click={engraving.undo()}>
        <Icon name={icons.undo_2}/>"Undo"
      </button>
      <button class="ghost small" disabled={not draft.can_redo} on.click={engraving.redo()}>
        <Icon name={icons.redo_2}/>"Redo"
      </button>
      <button
        class="ghost small"
        disabled={engraving.die.scars() == 0}
        on.click={engraving.clear()}
      >
        <Icon name={icons.eraser}/>"Clear"
      </button>
      <button
        class="ghost small"
        disabled={not engraving.can_restore}
        on.click={engraving.restore_best()}
      >
        <Icon name={icons.award}/>"Restore best"
      </button>
      <button class="ghost small" aria-pressed={bench.shows_plan} on.click={bench.toggle_plan()}>
        <Icon name={icons.lightbulb}/>"Hint"
      </button>
    </div>
  </section>
}
