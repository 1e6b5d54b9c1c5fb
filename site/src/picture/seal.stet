// The finished seal. The signet stands on a soft wafer, which takes the legend and the ornament,
// and the poured wax stands on that in relief.
import ../heraldry/commission { Order }
import ../rules/casting { Casting }
import ../rules/point { Point }
import ./artwork { Artwork }
import ./brass { edge }
import ./flow
import ./grooves
import ./image { Color, Image, Lamp }
import ./relief { Relief, ease }
import ./spills

// `poured` says how much of each pixel is poured wax, and `surroundings` is the average height
// round it. Neither depends on the lamp, so a seal is quick to light again.
pub type Seal { surface: Relief, surroundings: Relief, poured: Relief, color: Color }

const wafer_thickness = 0.5

// The soft wafer bulges a little into whatever stayed empty, so even a dry vent leaves its scar.
const bulge = 0.16

pub fn Seal.new(order: Order, art: Artwork, cast: Casting) -> Seal {
  cavity = grooves.cut_into(art.cavity, cast.die)
  var poured = Relief(cavity.size)
  for speck in flow.specks_of(cast, cavity) { poured.heights[speck.index] = speck.cover }

  var surface = wafer(cavity.size, order.seed)
  relief.each_pixel_near(surface.size, Point {}, edge, (index, point) => {
    if point.length() > edge { return }
    depth = cavity.heights[index]
    ornament = 1.3 * art.chasing.heights[index] * ease(depth, 0.1, 0.0)
    surface.heights[index] += ornament + max(min(depth, bulge), depth * poured.heights[index])
    poured.heights[index] *= ease(depth, 0.0, 0.6)
  })

  for drop in spills.drops_at(cast, cast.last_tick()) {
    surface.add_cord(drop.center, drop.center, drop.radius, 1.6 + drop.radius * 0.5)
    poured.add_cord(drop.center, drop.center, drop.radius, 1.0)
  }

  Seal { surroundings: surface.blurred(0.45), surface, poured, color: flow.color_of(order.pigment) }
}

// The signet squeezes the wafer out into an uneven lip, which differs from one order to the next.
fn wafer(size: Int, seed: Int) -> Relief {
  var surface = Relief(size)
  relief.each_pixel_near(size, Point {}, relief.span, (index, point) => {
    beyond = point.length() - edge + 0.2
    if beyond <= 0.0 {
      surface.heights[index] = wafer_thickness
    } else if beyond < 3.6 {
      width = lip_width(point.y.atan2(point.x), F64(seed % 1000))
      across = min(beyond / width, 1.0)
      roll = (across * (1.0 - across)).sqrt() * width * 0.85
      surface.heights[index] = roll * ease(across, 0.0, 0.2) + wafer_thickness * (1.0 - across)
    }
  })

  surface
}

fn lip_width(angle: F64, twist: F64) -> F64 {
  2.4
    + 0.45 * (2.0 * angle + twist).sin()
    + 0.4 * (5.0 * angle + 2.0 * twist).sin()
    + 0.18 * (9.0 * angle + 3.0 * twist).sin()
}

pub fn Seal.lit_by(self, lamp: Lamp) -> Image {
  var picture = Image(@surface.size)
  for index, height in @surface.heights {
    if height <= 0.0 { continue }
    wax = @poured.heights[index]

    // Less light gets into a crevice.
    openness = (1.0 + 1.7 * (height - @surroundings.heights[index])).clamp(0.4, 1.2)
    color = @color.times(openness * (0.76 + 0.26 * wax))
    picture.put(index, lamp.light(color, @surface.slope(index), 0.3 + 0.2 * wax), height * 4.0)
  }

  picture
}
