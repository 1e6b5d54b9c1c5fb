// How a finished seal is judged.
import json { Json }
import ./casting { Casting }

pub const passing_percent = 90

// A seal's worth. `percent` is how much of the crest filled.
pub data Verdict { stars: Int, percent: Int, scars: Int }
pub Verdict is Json

// `par` is the scars that the master's own plan leaves.
pub fn judge(casting: Casting, par: Int) -> Verdict {
  crest = casting.die.cells_of(:hollow)
  filled = crest.count(cell => casting.arrivals[cell] is not none)
  grade(filled, crest.size, casting.die.scars(), par)
}

fn grade(filled: Size, total: Size, scars: Int, par: Int) -> Verdict {
  require filled <= total and total > 0

  // A seal with even one empty cell is never called full, and a full one always is.
  claim (result.percent == 100) == (filled == total)
  claim (result.stars >= 2) == (filled == total)
  claim (result.stars == 3) == (filled == total and scars <= par)
  claim (result.stars >= 1) == (filled * 10 >= total * 9)

  percent = filled * 100 / total
  Verdict { stars: stars_for(percent, scars <= par), percent, scars }
}

table stars_for(percent: Int, is_within_par: Bool) -> Int {
  100                  | true  => 3
  100                  | false => 2
  passing_percent..=99 | _     => 1
  _                    | _     => 0
}

// A fuller crest is better, and between equals the one with fewer scars is.
pub fn Verdict.beats(self, other: Verdict) -> Bool {
  (@percent, other.scars) > (other.percent, @scars)
}
