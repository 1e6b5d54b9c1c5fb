// What the loupe says of one cell.
import ./blame { Flaw }
import ./casting { Casting }
import ./die { Cut, Die }
import ./entries { Arrival }
import ./flood
import ./grid { Cell, cell_count }

// What a pour has done to a cell, by some tick.
pub type Fate =
  | filled(Arrival)
  | empty_so_far
  | stayed_empty
  // Trapped air also has a tick to tell, so it's the one flaw that has a case of its own.
  | flawed(Flaw)
  | trapped(tick: Int)

// `pour` is the pour that's shown, if there is one. The die may have been recut since.
pub fn of(cell: Cell, die: Die, pour: read Casting?, tick: Int) -> Text {
  if not grid.is_on_face(cell) { return "" }
  cut = die.cuts[cell]
  if cut != :metal and pour is some(cast) and cast.die.cuts[cell] == cut {
    "{name_of(cut)}: {words_for(fate_of(cast, cell, tick))}"
  } else {
    name_of(cut)
  }
}

table name_of(cut: Cut) -> Str {
  :metal  => "Brass"
  :well   => "Well"
  :hollow => "Hollow"
  :wide   => "Wide groove"
  :narrow => "Narrow groove"
}

fn words_for(fate: Fate) -> Text {
  match fate {
    :filled(came) => "filled at tick {came.tick}, at {came.heat}°"
    :empty_so_far => "empty so far"
    :stayed_empty => "stayed empty"
    :flawed(flaw) => flaw.words
    :trapped(tick) => "air trapped at tick {tick}"
  }
}

pub fn fate_of(cast: Casting, cell: Cell, tick: Int) -> Fate {
  require 0 <= tick <= cast.last_tick()

  // Each is worded by the pour itself, and not by its record.
  spec is_empty = cast.moments[tick].wax[cell] == :empty
  spec has_ended = cast.moments[tick].is_over()
  claim (result is :filled(_)) == not is_empty
  claim (result == :empty_so_far) == (is_empty and not has_ended)
  claim (result == :stayed_empty) == (is_empty and has_ended and cast.die.cuts[cell] != :hollow)

  // The wax entered at just that tick, with just that heat.
  claim if result is :filled(came) {
    0 < came.tick <= tick
      and cast.moments[came.tick - 1].wax[cell] == :empty
      and cast.moments[came.tick].wax[cell] == :molten(came.heat)
  }

  // Trapped air always gives its tick. It had a way out until then, and none then.
  claim result != :flawed(:trapped_air)
  claim if result is :trapped(since) {
    0 <= since <= tick
      and not cast.moments[since].vented()[cell]
      and every earlier in 0..since { cast.moments[earlier].vented()[cell] }
  }

  if cast.arrival_by(cell, tick) is some(came) { return :filled(came) }
  if tick < cast.last_tick() { return :empty_so_far }
  flaw = cast.flaws.get(cell) else return :stayed_empty
  if flaw != :trapped_air { return :flawed(flaw) }
  :trapped(shut_in_at(cast, cell) else panic("trapped air has no way out"))
}

// The first tick that left a cell no open path to the rim.
fn shut_in_at(cast: Casting, cell: Cell) -> Int? {
  claim if result is some(since) {
    0 <= since <= cast.last_tick()
      and not cast.moments[since].vented()[cell]
      and every earlier in 0..since { cast.moments[earlier].vented()[cell] }
  }

  for tick in 0..=cast.last_tick() {
    invariant every earlier in 0..tick { cast.moments[earlier].vented()[cell] }

    if not flood.spread(air_at(cast, tick), grid.rim)[cell] { return tick }
  }

  none
}

fn air_at(cast: Casting, tick: Int) -> List<Bool> {
  require 0 <= tick <= cast.last_tick()
  claim result == cast.moments[tick].air()

  List.filled_by(cell_count, cell => cast.die.cuts[cell] != :metal and not cast.has_wax(cell, tick))
}
