// The drops of wax that run out at the rim.
import math { pi }
import ../rules/casting { Casting }
import ../rules/grid { Cell }
import ../rules/point { Point }

pub data Drop { center: Point, radius: F64 }

pub fn drops_at(cast: Casting, tick: Int) -> List<Drop> {
  spilled_by_outlet(cast, tick).map((cell, amount) => {
    radius = min((amount / pi).cbrt(), 1.9)
    outlet = grid.center_of(cell)
    Drop { center: outlet.times((grid.edge + radius * 0.6) / outlet.length()), radius }
  })
}

// The pour counts only the total, so each tick's spill is shared among the outlets that ran then.
fn spilled_by_outlet(cast: Casting, until: Int) -> Map<Cell, F64> {
  var amounts = Map<Cell, F64>()
  for tick in 0..until {
    spill = cast.tallies[tick + 1].spilled - cast.tallies[tick].spilled
    if spill == 0 { continue }
    outlets = grid.rim_cells.filter(cell => is_running(cast, cell, tick))
    for cell in outlets {
      amounts.get_or_insert(cell, 0.0) += F64(spill) / F64(outlets.size)
    }
  }

  amounts
}

fn is_running(cast: Casting, outlet: Cell, tick: Int) -> Bool {
  arrival = cast.arrival_by(outlet, tick) else return false
  tick < arrival.sets_at(cast.warmed_at) and tick % cast.die.cuts[outlet].pace == 0
}
