// The die is the engraved face of the signet.
import ./flood
import ./grid { Cell, cell_count }

// Wax can enter a cell once in every `pace` ticks, and loses `chill` degrees as it does. `scar` is
// how much a cell of groove mars the seal.
pub table Cut | pace: Int | chill: Int | scar: Int {
  metal       | 1         | 1          | 0
  well        | 1         | 1          | 0
  hollow      | 2         | 1          | 0
  wide        | 1         | 1          | 2
  narrow      | 4         | 8          | 1
}

// However the table is tuned, wide grooves are the faster, and wax cools wherever it goes.
claim Cut.wide.pace < Cut.narrow.pace and every cut: Cut { cut.chill > 0 }

pub fn Cut.is_groove(self) -> Bool { self is :wide | :narrow }

// A broad tool takes in the cells on each side, since without the loupe nobody can retrace a groove
// cell for cell. A freehand tool goes just where the pointer does. Any other is steadied, and stops
// just off the face, from where a broad one would still reach the rim.
pub table Tool | leaves: Cut | is_freehand: Bool | is_broad: Bool {
  wide         | :wide       | false             | false
  narrow       | :narrow     | false             | false
  burnish      | :metal      | true              | true
}

// However the table is tuned, no tool adds to the crest or the well.
claim every tool: Tool { tool.leaves is not :hollow | :well }

// The wax comes in at `gate`, which is the middle of the well.
pub type Die { pub readonly cuts: List<Cut>, pub readonly gate: Cell }
  claim @cuts.size == cell_count
  // Whatever is done to a die, its well is the gate and the cells around that.
  claim every cell in 0..cell_count {
    (@cuts[cell] == :well) == (cell == @gate or grid.are_adjacent(@gate, cell))
  }

pub fn Die.new(gate: Cell, hollows: [Cell]) -> Die {
  claim result.gate == gate
  claim every cell, cut in result.cuts {
    cut == :well or cut == if hollows.has(cell) { Cut.hollow } else { Cut.metal }
  }

  var cuts = List.filled(cell_count, Cut.metal)
  for cell in hollows { cuts[cell] = :hollow }
  for cell in grid.neighbors(gate) { cuts[cell] = :well }
  cuts[gate] = :well
  Die { cuts, gate }
}

pub fn Die.can_engrave(self, cell: Cell) -> Bool {
  grid.is_on_face(cell) and @cuts[cell] is not :hollow | :well
}

// Runs a tool over some cells. It passes over the crest, the well and whatever is off the face.
pub fn Die.engrave(edit self, cells: [Cell], tool: Tool) {
  claim @gate == old @gate

  // It cuts the face's brass and grooves that it runs over, and changes nothing else. So nobody can
  // move the well, or win by making the crest smaller.
  claim every cell, before in old @cuts {
    is_cut = cells.has(cell) and grid.is_on_face(cell) and before is :metal | :wide | :narrow
    @cuts[cell] == if is_cut { tool.leaves } else { before }
  }

  for cell in cells {
    if @can_engrave(cell) { @cuts[cell] = tool.leaves }
  }
}

// The two differ only in their grooves, and only on the face, so the tools can make one the other.
pub spec fn Die.is_cut_from(self, blank: Die) -> Bool {
  @gate == blank.gate and every cell, cut in @cuts {
    cut == blank.cuts[cell]
      or (grid.is_on_face(cell) and cut != :hollow and blank.cuts[cell] != :hollow)
  }
}

pub fn Die.scars(self) -> Int {
  claim result == 2 * @cuts.count(cut => cut == :wide) + @cuts.count(cut => cut == :narrow)

  @cuts.sum(cut => cut.scar)
}

pub fn Die.cells_of(self, cut: Cut) -> List<Cell> {
  claim result == range_list(0, cell_count).filter(cell => @cuts[cell] == cut)

  grid.cells_where(cell => @cuts[cell] == cut)
}

pub fn Die.joined_to_well(self) -> List<Bool> {
  claim result.size == cell_count and result[@gate]
  claim every cell in 0..cell_count {
    every next in 0..cell_count {
      if result[cell] and grid.are_adjacent(cell, next) and @cuts[next] != :metal { result[next] }
    }
  }

  flood.spread(@cuts.map(cut => cut != :metal), flood.flags([@gate]))
}
