// What to tell the player about each hollow, after a pour.
import ./blame { Flaw }
import ./casting { Casting }
import ./flood
import ./grid { Cell }

// The flaw that left the most of these cells empty.
pub fn worst_flaw(cast: Casting, cells: [Cell]) -> Flaw? {
  flaws = cells.filter_map(cell => cast.flaws.get(cell))
  if flaws.is_empty() { return none }
  Flaw.all.max_by(kind => flaws.count(flaw => flaw == kind))
}

pub fn outcome(cast: Casting, hollow: [Cell]) -> Text {
  worst = worst_flaw(cast, hollow) else return "full"
  trapped = hollow.filter(cell => cast.flaws.get(cell) == :trapped_air)
  if worst != :trapped_air or trapped.size == hollow.size { return worst.words }
  flood.islands(trapped).size.with_noun("bubble", "bubbles")
}
