// The loupe's buttons, its power and its reading.
import icons { Icon }
import ../rules/reading
import ../state/aiming
import ../state/engraving
import ../state/looking
import ../state/pouring
import ../state/zooming

pub view Loupe() {
  <section class="loupe" aria-label="Loupe">
    <button
      class="icon"
      aria-label="Zoom out"
      disabled={looking.at_die.stop_below() is none}
      on.click={zooming.step_out()}
    >
      <Icon name={icons.zoom_out}/>
    </button>
    <span id="power">{looking.at_die.label()}</span>
    <button
      class="icon"
      aria-label="Zoom in"
      disabled={looking.at_die.stop_above() is none}
      on.click={zooming.step_in()}
    >
      <Icon name={icons.zoom_in}/>
    </button>
    <p id="reading" aria-live="polite">
      if aiming.cell_to_read is some(cell) {
        {reading.of(cell, engraving.die, pouring.latest, pouring.tick)}
      }
    </p>
  </section>
}
