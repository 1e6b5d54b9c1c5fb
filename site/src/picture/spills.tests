import ../rules/fixtures { at, column, engraved }
import ../rules/pour { Blob }

test "a drop forms outside the vent that spills, once it does" {
  cast = Casting(engraved(:wide, :wide), Blob { cells: 40, heat: 120 })
  expect drops_at(cast, 10).is_empty()
  drops = drops_at(cast, cast.last_tick())
  expect drops.size == 1 and drops[0].center.x == 0.0 and drops[0].center.y > 24.6
}

test "a drop that has set keeps its size while another vent spills" {
  var die = engraved(:wide, :wide)
  die.engrave(column(-2, -23), :wide)
  die.engrave(column(-20, -23) + [at(23)], :narrow)
  cast = Casting(die, Blob { cells: 200, heat: 90 })
  set_at = cast.arrivals[at(-23)]?.sets_at() else panic("wax reaches the upper vent")
  expect cast.tallies[set_at].spilled < cast.tallies[cast.last_tick()].spilled
  expect drops_at(cast, set_at + 1)[0] == drops_at(cast, set_at)[0]
}
