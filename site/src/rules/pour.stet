// The flow of wax through a die, one tick at a time. The game's three rules are claimed here.
import ./die { Cut, Die }
import ./flood
import ./grid { Cell, are_adjacent, cell_count }

// A cell that's `empty` holds air if it has been cut, and otherwise is solid metal.
pub type Wax = empty | molten(heat: Int) | set

// `cells` is how much wax there is, and `heat` is how many degrees it can lose before it sets.
pub data Blob { cells: Size, heat: Size }

// The degrees that warming the die gives to its molten wax.
pub const warmth = 20

pub type Pour {
  pub readonly die: Die,
  pub readonly blob: Blob,
  pub readonly wax: List<Wax>,
  pub readonly spilled: Size = 0,
  pub readonly left_over: Size,
  pub readonly tick: Size = 0,
}
  claim @wax.size == cell_count
  // Wax poured equals wax in the seal plus wax spilled or left over.
  claim @blob.cells == @wax.count(wax => wax != :empty) + @spilled + @left_over
  // There's no wax anywhere until some has come in at the gate.
  claim every cell in 0..cell_count { @wax[cell] == :empty or @wax[@die.gate] != :empty }

pub fn Pour.new(take die: Die, blob: Blob) -> Pour {
  claim result.blob == blob and result.left_over == blob.cells
  claim result.die == die and result.tick == 0
  claim every wax in result.wax { wax == :empty }

  Pour { die, blob, wax: List.filled(cell_count, Wax.empty), left_over: blob.cells }
}

pub fn Pour.in_seal(self) -> Int {
  claim @blob.cells == result + @spilled + @left_over

  @wax.count(wax => wax != :empty)
}

pub spec fn Pour.holds_air(self, cell: Int) -> Bool {
  0 <= cell < cell_count and @die.cuts[cell] != :metal and @wax[cell] == :empty
}

// A pocket is air that isn't at the rim, and has only metal and wax around it.
pub spec fn Pour.is_pocket(self, region: [Bool]) -> Bool {
  region.size == cell_count and every cell in 0..cell_count {
    if region[cell] {
      @holds_air(cell) and not grid.rim[cell] and every next in 0..cell_count {
        if are_adjacent(cell, next) and @holds_air(next) { region[next] }
      }
    }
  }
}

pub fn Pour.air(self) -> List<Bool> {
  claim result.size == cell_count
  claim every cell in 0..cell_count { result[cell] == @holds_air(cell) }

  List.filled_by(cell_count, cell => @die.cuts[cell] != :metal and @wax[cell] is :empty)
}

// Marks the cells whose air has an open path to the rim.
pub fn Pour.vented(self) -> List<Bool> {
  claim result.size == cell_count
  claim every region: List<Bool> {
    if @is_pocket(region) {
      every cell in 0..cell_count { not (region[cell] and result[cell]) }
    }
  }

  // All the rest of the air really is trapped.
  claim every cell in 0..cell_count {
    if @holds_air(cell) and not result[cell] {
      not grid.rim[cell]
        and every next in 0..cell_count { not (are_adjacent(next, cell) and result[next]) }
    }
  }

  flood.spread(@air(), grid.rim)
}

pub fn Pour.is_over(self) -> Bool { @tick > 0 and not @wax.any(wax => wax is :molten(_)) }

// This takes no time. Wax that has set isn't melted, since it must never move again.
pub fn Pour.warm(edit self) {
  claim every cell, before in old @wax {
    @wax[cell] == if before is :molten(heat) { Wax.molten(heat + 20) } else { before }
  }

  claim every region: List<Bool> {
    if (old self).is_pocket(region) { @is_pocket(region) }
  }

  // It adds no wax, and moves none.
  claim @spilled == old @spilled and @left_over == old @left_over
  claim @blob == old @blob and @die == old @die and @tick == old @tick

  @wax = @wax.map(wax => if wax is :molten(heat) { Wax.molten(heat + warmth) } else { wax })
}

// A die is warmed between the tick `warmed_at` and the next, so this comes before a step.
pub fn Pour.warm_if_due(edit self, warmed_at: Int?) {
  if warmed_at == @tick { @warm() }
}

pub fn Pour.step(edit self) {
  // A pocket of air never fills. It's still a pocket afterward, so that holds for good.
  claim every region: List<Bool> {
    if (old self).is_pocket(region) { @is_pocket(region) }
  }

  // Wax that has set never moves again. Nor does wax leave any cell that it has filled.
  claim every cell in 0..cell_count {
    if old @wax[cell] == :set { @wax[cell] == :set }
  }

  claim every cell in 0..cell_count {
    if old @wax[cell] != :empty { @wax[cell] != :empty }
  }

  // Only molten wax at the rim can spill. The next claim covers this one, but gives only a count,
  // and the proof of `set_wax_never_spills` needs to be told that there's such a cell.
  claim @spilled == old @spilled or any cell in grid.rim_cells { old @wax[cell] is :molten(_) }

  // Each such cell spills one cell of wax at its cut's pace, for as long as the blob lasts.
  claim @spilled == old (@spilled + min(@left_over, @running_outlets()))

  // Nothing goes back into the blob, and nothing comes back from a spill.
  claim @left_over <= old @left_over and @spilled >= old @spilled

  // New wax comes only into air, and only from the gate or from molten wax beside it.
  claim every cell in 0..cell_count {
    if old @wax[cell] == :empty and @wax[cell] != :empty {
      (old self).holds_air(cell) and (cell == @die.gate or (old self).touches_molten(cell))
    }
  }

  // That air has a way out, and the blob still has wax for it.
  claim every cell in 0..cell_count {
    if old @wax[cell] == :empty and @wax[cell] != :empty {
      (old self).vented()[cell] and old @left_over > 0
    }
  }

  // Wax does advance. Hot wax enters vented air at the cut's pace, unless the blob has run out.
  claim every cell in 0..cell_count {
    if (old self).is_ready_to_fill(cell) { @wax[cell] != :empty or @left_over == 0 }
  }

  // It comes no sooner than that pace allows, and is cooler by the cut's chill than what fed it.
  claim every cell, cut in @die.cuts {
    if old @wax[cell] == :empty and @wax[cell] != :empty {
      old @tick % cut.pace == 0
        and @wax[cell] is :molten(heat)
        and heat > 0
        and (old self).is_fed_with(cell, heat + cut.chill)
    }
  }

  // Molten wax loses a degree at each tick, and sets at 0.
  claim every cell in 0..cell_count {
    if old @wax[cell] is :molten(heat) {
      if heat > 1 { @wax[cell] == :molten(heat - 1) } else { @wax[cell] == :set }
    }
  }

  claim @blob == old @blob and @die == old @die and @tick == old @tick + 1

  // Every cell moves at once, so each is worked out from the wax as it was.
  arrivals = @arrivals()
  spill = min(@outflow(), @left_over)
  @left_over -= spill
  @spilled += spill
  advance(edit @wax, edit @left_over, arrivals)
  @tick += 1
}

pub spec fn Pour.running_outlets(self) -> Int {
  grid.rim_cells.count(cell => @wax[cell] is :molten(_) and @tick % @die.cuts[cell].pace == 0)
}

pub spec fn Pour.touches_molten(self, cell: Int) -> Bool {
  any next in 0..cell_count { are_adjacent(cell, next) and @wax[next] is :molten(_) }
}

// The gate is fed by the blob, and any other cell by the hottest wax beside it.
pub spec fn Pour.is_fed_with(self, cell: Int, heat: Int) -> Bool {
  if cell == @die.gate { return heat == @blob.heat }
  is_beside = any next in 0..cell_count {
    are_adjacent(cell, next) and @wax[next] is :molten(other) and other == heat
  }

  is_beside and every next in 0..cell_count {
    if are_adjacent(cell, next) and @wax[next] is :molten(other) { other <= heat }
  }
}

pub spec fn Pour.is_ready_to_fill(self, cell: Cell) -> Bool {
  cut = @die.cuts[cell]
  has_hot_wax = if cell == @die.gate {
    @blob.heat > cut.chill
  } else {
    any next in 0..cell_count {
      are_adjacent(cell, next) and @wax[next] is :molten(heat) and heat > cut.chill
    }
  }

  @vented()[cell] and @tick % cut.pace == 0 and has_hot_wax
}

// The heat of the wax that's about to enter each cell, or 0 where none is.
pub fn Pour.arrivals(self) -> List<Int> {
  claim result.size == cell_count
  claim every cell in 0..cell_count {
    if @is_ready_to_fill(cell) { result[cell] > 0 }
  }

  claim every cell, cut in @die.cuts {
    if result[cell] > 0 {
      @vented()[cell] and @tick % cut.pace == 0 and @is_fed_with(cell, result[cell] + cut.chill)
    }
  }

  vented = @vented()
  List.filled_by(cell_count, cell => {
    cut = @die.cuts[cell]
    if vented[cell] and @is_due(cut) { max(@heat_beside(cell) - cut.chill, 0) } else { 0 }
  })
}

fn Pour.is_due(self, cut: Cut) -> Bool { @tick % cut.pace == 0 }

fn Pour.heat_beside(self, cell: Cell) -> Int {
  claim if result > 0 { cell == @die.gate or @touches_molten(cell) }
  claim if result > 0 or cell == @die.gate { @is_fed_with(cell, result) }
  claim every next in 0..cell_count {
    if cell != @die.gate and are_adjacent(cell, next) and @wax[next] is :molten(heat) {
      result >= heat
    }
  }

  if cell == @die.gate { return @blob.heat }
  var hottest = 0
  for offset in grid.offsets {
    next = cell + offset
    if 0 <= next < cell_count and @wax[next] is :molten(heat) { hottest = max(hottest, heat) }
  }

  hottest
}

// Molten wax at the rim runs out at its groove's pace, until it sets.
fn Pour.outflow(self) -> Size {
  grid.rim_cells.count(cell => @wax[cell] is :molten(_) and @is_due(@die.cuts[cell]))
}

// All molten wax cools and is warmed alike. So a cell never sets before those that it fed,
// and no wax is ever fed through wax that has set.
fn advance(edit wax: List<Wax>, edit left_over: Size, arrivals: [Int]) {
  require wax.size == arrivals.size
  claim wax.size == old wax.size
  claim wax.count(it => it != :empty) + left_over == old (wax.count(it => it != :empty) + left_over)
  claim every cell in 0..wax.size { may_become(old wax[cell], wax[cell], arrivals[cell]) }
  claim every cell in 0..wax.size {
    if arrivals[cell] > 0 { wax[cell] != :empty or left_over == 0 }
  }

  claim every cell in 0..wax.size {
    if old wax[cell] == :empty and old left_over == 0 { wax[cell] == :empty }
  }

  for cell, arrival in arrivals {
    match wax[cell] {
      :molten(heat) => wax[cell] = if heat > 1 { :molten(heat - 1) } else { :set }
      :empty if arrival > 0 and left_over > 0 => {
        wax[cell] = :molten(arrival)
        left_over -= 1
      }
      :empty | :set => {}
    }
  }
}

spec fn may_become(before: Wax, after: Wax, arrival: Int) -> Bool {
  match before {
    :empty => after == :empty or (arrival > 0 and after == :molten(arrival))
    :molten(heat) => if heat > 1 { after == :molten(heat - 1) } else { after == :set }
    :set => after == :set
  }
}
