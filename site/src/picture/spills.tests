import ../rules/fixtures { engraved }
import ../rules/pour { Blob }

test "a drop forms outside the vent that spills, once it does" {
  cast = Casting(engraved(:wide, :wide), Blob { cells: 40, heat: 120 })
  expect drops_at(cast, 10).is_empty()
  drops = drops_at(cast, cast.last_tick())
  expect drops.size == 1 and drops[0].center.x == 0.0 and drops[0].center.y > 24.6
}
