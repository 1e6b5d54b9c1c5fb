// The loupe's reading.
import ../rules/reading
import ../state/engraving
import ../state/hand
import ../state/pouring

pub view Loupe() {
  <section class="loupe" aria-label="Loupe">
    <p id="reading" aria-live="polite">
      if hand.cell_to_read is some(cell) {
        {reading.of(cell, engraving.die, pouring.latest, pouring.tick)}
      }
    </p>
  </section>
}
