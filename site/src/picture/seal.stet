// The finished seal. The signet stands on a soft wafer, which takes the legend and the ornament,
// and the poured wax stands on that in relief.
import ../heraldry/commission { Order }
import ../rules/casting { Casting }
import ../rules/grid { edge }
import ../rules/point { Point }
import ./artwork { Artwork }
import ./flow
import ./grooves
import ./image { Color, Image, Lamp }
import ./relief { Relief, ease }
import ./spills

// A seal is lit again at each move of the pointer. To make that quick, each pixel's slope is
// rounded to one of a few thousand facets, and the lamp is worked out once for each facet.
pub type Seal { surface: Relief, unlit: Image, facets: List<Int> }

const facet_steps = 70
const facets_across = 2 * facet_steps + 1
const gloss = 0.36

const wafer_thickness = 0.5

// The soft wafer bulges a little into whatever stayed empty, so even a dry vent leaves its scar.
const bulge = 0.16

pub fn Seal.new(order: Order, art: Artwork, cast: Casting) -> Seal {
  cavity = grooves.cut_into(art.cavity, cast.die)
  var poured = Relief(cavity.size)
  for speck in flow.specks_of(cast, art.cavity) { poured.heights[speck.index] = speck.cover }

  var surface = wafer(cavity.size, order.seed)
  relief.each_pixel_near(surface.size, Point {}, edge, (index, point) => {
    if point.length() > edge { return }
    depth = cavity.heights[index]
    ornament = 1.3 * art.chasing.heights[index] * ease(depth, 0.1, 0.0)
    surface.heights[index] += ornament + max(min(depth, bulge), depth * poured.heights[index])
    poured.heights[index] *= ease(depth, 0.0, 0.6)
  })

  for drop in spills.drops_at(cast, cast.last_tick()) {
    surface.add_cord(drop.center, drop.center, drop.radius, 1.6 + drop.radius * 0.5)
    poured.add_cord(drop.center, drop.center, drop.radius, 1.0)
  }

  colored(surface, poured, flow.color_of(order.pigment))
}

// Poured wax is brighter than the wafer, and less light gets into a crevice.
fn colored(take surface: Relief, poured: Relief, color: Color) -> Seal {
  surroundings = surface.blurred(0.45)
  var unlit = Image(surface.size), facets = List.filled(surface.heights.size, 0)
  for index, height in surface.heights {
    if height <= 0.0 { continue }
    openness = (1.0 + 1.7 * (height - surroundings.heights[index])).clamp(0.4, 1.2)
    unlit.put(index, color.times(openness * (0.76 + 0.26 * poured.heights[index])), height * 4.0)
    slope = surface.slope(index)
    facets[index] = to_step(slope.y) * facets_across + to_step(slope.x)
  }

  Seal { surface, unlit, facets }
}

// The steps are finest for gentle slopes, where banding would show.
fn to_step(slope: F64) -> Int {
  facet_steps + (slope / (slope.abs() + 1.0) * F64(facet_steps)).round().to_int_clamped()
}

fn from_step(step: Int) -> F64 {
  share = F64(step - facet_steps) / F64(facet_steps)
  share / (1.001 - share.abs())
}

// The signet squeezes the wafer out into an uneven lip, which differs from one order to the next.
fn wafer(size: Int, seed: Int) -> Relief {
  var surface = Relief(size)
  relief.each_pixel_near(size, Point {}, relief.span, (index, point) => {
    beyond = point.length() - edge + 0.2
    if beyond <= 0.0 {
      surface.heights[index] = wafer_thickness
    } else if beyond < 3.6 {
      width = lip_width(point.y.atan2(point.x), F64(seed % 1000))
      across = min(beyond / width, 1.0)
      roll = (across * (1.0 - across)).sqrt() * width * 0.85
      surface.heights[index] = roll * ease(across, 0.0, 0.2) + wafer_thickness * (1.0 - across)
    }
  })

  surface
}

fn lip_width(angle: F64, twist: F64) -> F64 {
  2.4
    + 0.45 * (2.0 * angle + twist).sin()
    + 0.4 * (5.0 * angle + 2.0 * twist).sin()
    + 0.18 * (9.0 * angle + 3.0 * twist).sin()
}

pub fn Seal.lit_by(self, lamp: Lamp) -> Image {
  var scales = List<u16>(), glints = List<u16>()
  for facet in 0..facets_across * facets_across {
    lit = lamp.shade(Point(from_step(facet % facets_across), from_step(facet / facets_across)))
    scales.push(in_256ths(lit.brightness * (1.0 - gloss * lit.glint)))
    glints.push(in_256ths(240.0 * gloss * lit.glint))
  }

  var bytes = @unlit.bytes
  for index, facet in @facets {
    at = index * 4
    if bytes[at + 3] == 0 { continue }
    (scale, glint) = (scales[facet], glints[facet])
    bytes[at] = expose(bytes[at], scale, glint)
    bytes[at + 1] = expose(bytes[at + 1], scale, glint)
    bytes[at + 2] = expose(bytes[at + 2], scale, glint)
  }

  Image { size: @unlit.size, bytes }
}

fn in_256ths(amount: F64) -> u16 { u16((amount * 256.0).to_int_clamped(0, 65535)) }

fn expose(level: u8, scale: u16, glint: u16) -> u8 {
  u8(min((i32(level) * scale + glint) >> 8, 255))
}
