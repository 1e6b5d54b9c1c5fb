// How a finished seal is judged.
import json { Json }
import ./casting { Casting }
import ./grid { cell_count }

pub const passing_percent = 90

// A seal's worth. `percent` is how much of the crest filled.
pub data Verdict { stars: Int, percent: Int, scars: Int }
pub Verdict is Json

// A verdict that's read from a save could say anything.
pub fn Verdict.is_possible(self) -> Bool {
  0 <= @percent <= 100 and @scars >= 0 and @stars == stars_for(@percent, @stars == 3)
}

// `par` is the scars that the master's own plan leaves.
pub fn judge(casting: Casting, par: Int) -> Verdict {
  spec hollows = range_list(0, cell_count).filter(cell => casting.die.cuts[cell] == :hollow)
  spec with_wax = hollows.count(cell => casting.arrivals[cell] is not none)
  claim result.percent * hollows.size <= with_wax * 100 < (result.percent + 1) * hollows.size
  claim result.scars == casting.die.scars()
  claim 0 <= result.stars <= 3 and result.is_possible()
  claim (result.stars >= 1) == (with_wax * 10 >= hollows.size * 9)
  claim (result.stars >= 2) == casting.is_full()
  claim (result.stars == 3) == (casting.is_full() and result.scars <= par)

  crest = casting.die.cells_of(:hollow)
  prove every cell in 0..cell_count { crest.has(cell) == (casting.die.cuts[cell] == :hollow) }
  filled = crest.count(cell => casting.arrivals[cell] is not none)
  grade(filled, crest.size, casting.die.scars(), par)
}

fn grade(filled: Size, total: Size, scars: Int, par: Int) -> Verdict {
  require filled <= total and total > 0

  // A seal with even one empty cell is never called full, and a full one always is.
  claim (result.percent == 100) == (filled == total)
  claim (result.stars >= 2) == (filled == total)
  claim (result.stars == 3) == (filled == total and scars <= par)
  claim (result.stars >= 1) == (filled * 10 >= total * 9)

  percent = filled * 100 / total
  Verdict { stars: stars_for(percent, scars <= par), percent, scars }
}

table stars_for(percent: Int, is_within_par: Bool) -> Int {
  100                  | true  => 3
  100                  | false => 2
  passing_percent..=99 | _     => 1
  _                    | _     => 0
}

// A fuller crest is better, and between equals the one with fewer scars is.
pub fn Verdict.beats(self, other: Verdict) -> Bool {
  claim result == (@percent > other.percent or (@percent == other.percent and @scars < other.scars))

  (@percent, other.scars) > (other.percent, @scars)
}

// So keeping the better of two seals never costs the player a star.
pub proof fn the_better_seal_has_no_fewer_stars(
  one: (Size, Int),
  other: (Size, Int),
  total: Size,
  par: Int,
) {
  require one.0 <= total and other.0 <= total and total > 0

  spec first = grade(one.0, total, one.1, par)
  spec second = grade(other.0, total, other.1, par)
  claim if first.beats(second) { first.stars >= second.stars } else { first.stars <= second.stars }
}
