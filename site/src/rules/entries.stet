// The entries in a pour's record: a tally for each tick, and an arrival for each cell that filled.
import ./pour { Pour, warmth }

// Where the blob's wax is at one moment.
pub type Tally {
  pub readonly poured: Int,
  pub readonly in_seal: Int,
  pub readonly spilled: Int,
  pub readonly left_over: Int,
}
  claim @poured == @in_seal + @spilled + @left_over

pub fn tally_of(pour: Pour) -> Tally {
  Tally {
    poured: pour.blob.cells,
    in_seal: pour.in_seal(),
    spilled: pour.spilled,
    left_over: pour.left_over,
  }
}

// When the wax came to a cell, and how hot it was.
pub data Arrival { tick: Int, heat: Int }

// Molten wax loses a degree at each tick. Wax that came after the warming brought its share of that
// in with it.
pub fn Arrival.sets_at(self, warmed_at: Int?) -> Int {
  unwarmed = @tick + @heat
  if warmed_at is some(tick) and @tick <= tick < unwarmed { unwarmed + warmth } else { unwarmed }
}
