// What to tell the player about each hollow.
import ./blame { Flaw }
import ./casting { Casting }
import ./dead_end
import ./die { Die }
import ./flood
import ./grid { Cell }

// These are ranked, and a hollow has the first that's true of it.
pub table Readiness | words: Str {
  needs_runner      | "needs a runner"
  needs_vent        | "needs a vent"
  joined            | "joined up"
}

pub fn readiness(die: Die, hollow: [Cell]) -> Readiness {
  fed = die.joined_to_well()
  if not hollow.any(cell => fed[cell]) { return :needs_runner }
  if dead_end.around(hollow, die) is none { :joined } else { :needs_vent }
}

// The flaw that left the most of these cells empty.
pub fn worst_flaw(cast: Casting, cells: [Cell]) -> Flaw? {
  flaws = cells.filter_map(cell => cast.flaws.get(cell))
  if flaws.is_empty() { return none }
  Flaw.all.max_by(kind => flaws.count(flaw => flaw == kind))
}

pub fn outcome(cast: Casting, hollow: [Cell]) -> Text {
  worst = worst_flaw(cast, hollow) else return "full"
  trapped = hollow.filter(cell => cast.flaws.get(cell) == :trapped_air)
  if worst != :trapped_air or trapped.size == hollow.size { return worst.words }
  flood.islands(trapped).size.with_noun("bubble", "bubbles")
}
