// What the loupe says of one cell.
import ./casting { Arrival, Casting }
import ./die { Cut, Die }
import ./flood
import ./grid { Cell, cell_count }

// What a pour has done to a cell, by some tick.
pub type Fate =
  | filled(Arrival)
  | empty_so_far
  | stayed_empty
  | no_runner
  | ran_out
  | too_cold
  | trapped(tick: Int)

// `pour` is the pour that's shown, if there is one. The die may have been recut since.
pub fn of(cell: Cell, die: Die, pour: read Casting?, tick: Int) -> Text {
  if not grid.is_on_face(cell) { return "" }
  cut = die.cuts[cell]
  if cut != :metal and pour is some(cast) and cast.die.cuts[cell] == cut {
    "{name_of(cut)}: {words_for(fate_of(cast, cell, tick))}"
  } else {
    name_of(cut)
  }
}

table name_of(cut: Cut) -> Str {
  :metal  => "Brass"
  :well   => "Well"
  :hollow => "Hollow"
  :wide   => "Wide groove"
  :narrow => "Narrow groove"
}

fn words_for(fate: Fate) -> Text {
  match fate {
    :filled(came) => "filled at tick {came.tick}, at {came.heat}°"
    :empty_so_far => "empty so far"
    :stayed_empty => "stayed empty"
    :no_runner => "had no runner"
    :ran_out => "the wax ran out"
    :too_cold => "the wax set too soon"
    :trapped(tick) => "air trapped at tick {tick}"
  }
}

pub fn fate_of(cast: Casting, cell: Cell, tick: Int) -> Fate {
  require 0 <= tick <= cast.last_tick()

  if cast.arrivals[cell] is some(came) and came.tick <= tick { return :filled(came) }
  if tick < cast.last_tick() { return :empty_so_far }
  match cast.flaws.get(cell) else return :stayed_empty {
    :no_runner => :no_runner
    :ran_out => :ran_out
    :too_cold => :too_cold
    :trapped_air => :trapped(shut_in_at(cast, cell) else panic("trapped air has no way out"))
  }
}

// The first tick that left a cell no open path to the rim.
fn shut_in_at(cast: Casting, cell: Cell) -> Int? {
  for tick in 0..=cast.last_tick() {
    if not flood.spread(air_at(cast, tick), grid.rim)[cell] { return tick }
  }

  none
}

fn air_at(cast: Casting, tick: Int) -> List<Bool> {
  List.filled_by(cell_count, cell => {
    cast.die.cuts[cell] != :metal and not (cast.arrivals[cell] is some(came) and came.tick <= tick)
  })
}
