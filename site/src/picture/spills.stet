// The drops of wax that run out at the rim.
import math { pi }
import ../rules/casting { Casting }
import ../rules/grid { Cell }
import ../rules/point { Point }

pub data Drop { center: Point, radius: F64 }

// The pour counts only the total, so each outlet is given a share by how long it has run.
pub fn drops_at(cast: Casting, tick: Int) -> List<Drop> {
  spilled = F64(cast.tallies[tick].spilled)
  outlets = grid.rim_cells.filter(cell => spilled > 0.0 and outflow(cast, cell, tick) > 0.0)
  total = outlets.sum(cell => outflow(cast, cell, tick))
  outlets.map(cell => {
    radius = min((spilled * outflow(cast, cell, tick) / total / pi).cbrt(), 1.9)
    outlet = grid.center_of(cell)
    Drop { center: outlet.times((grid.radius + 0.6 + radius * 0.6) / outlet.length()), radius }
  })
}

fn outflow(cast: Casting, cell: Cell, tick: Int) -> F64 {
  arrival = cast.arrivals[cell] else return 0.0
  until = min(tick, min(arrival.sets_at(), cast.stills_at()))
  F64(max(until - arrival.tick, 0)) / F64(cast.die.cuts[cell].pace)
}
