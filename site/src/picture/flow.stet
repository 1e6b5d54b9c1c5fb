// Pictures of wax in the die. The cells' times are blended between pixels, so that a front which
// really moves a cell at a time is seen to glide.
import ../heraldry/commission { Pigment }
import ../rules/casting { Casting }
import ../rules/grid
import ../rules/point { Point }
import ./grooves
import ./image { Color, Image, bench_lamp }
import ./relief { Relief, ease }

// A pixel that wax reaches. `cover` is how much of it ends up filled, from 0 to 1.
pub data Speck { index: Int, arrives: F64, sets: F64, cover: F64, depth: F64, slope: Point }

// Sums over the cells near a pixel, in which a nearer cell has more weight.
data Blend { wax: F64 = 0.0, air: F64 = 0.0, arrives: F64 = 0.0, sets: F64 = 0.0 }

// Air counts for more than wax, so that a bubble of one cell is large enough to see.
const air_weight = 4.0

// `uncut` is the cavity of the blank die.
pub fn specks_of(cast: Casting, uncut: Relief) -> List<Speck> {
  cavity = grooves.cut_into(uncut, cast.die)
  var specks = List<Speck>()
  for index, blend in blends_of(cast, uncut, cavity) {
    cover = ease(blend.wax / (blend.wax + blend.air * air_weight), 0.3, 0.8)
    if cover > 0.0 {
      specks.push(Speck {
        index,
        arrives: blend.arrives / blend.wax,
        sets: blend.sets / blend.wax,
        cover,
        depth: cavity.heights[index],
        slope: cavity.slope(index),
      })
    }
  }

  specks
}

fn blends_of(cast: Casting, uncut: Relief, cavity: Relief) -> Map<Int, Blend> {
  var blends = Map<Int, Blend>()
  for cell in grid.cells_where(it => cast.die.cuts[it] != :metal) {
    center = grooves.position_of(cast.die, cell)
    is_groove = cast.die.cuts[cell].is_groove()
    relief.each_pixel_near(cavity.size, center, 1.7, (index, point) => {
      if cavity.heights[index] < 0.001 or point.length() > grid.edge { return }

      // The crest shows only its own cells, or a dry vent beside it would look like a bubble.
      if is_groove and uncut.heights[index] >= 0.001 { return }
      distance = point.distance_to(center)
      weight = (-5.5 * distance * distance).exp()
      edit blend = blends.get_or_insert(index, Blend {})
      if cast.arrivals[cell] is some(arrival) {
        blend.wax += weight
        blend.arrives += weight * F64(arrival.tick)
        blend.sets += weight * F64(arrival.sets_at(cast.warmed_at))
      } else {
        blend.air += weight
      }
    })
  }

  blends
}

pub fn color_of(pigment: Pigment) -> Color { Color(pigment.red, pigment.green, pigment.blue) }

// Paints the wax as it is at a time, in ticks. It glows while it's hot, and turns dull as it sets.
pub fn paint(edit picture: Image, specks: [Speck], pigment: Pigment, time: F64) {
  cold = color_of(pigment)
  warm = cold.times(1.2)
  hot = cold.times(1.8).toward(Color(255.0, 215.0, 90.0), 0.25)
  for speck in specks {
    presence = ease(time, speck.arrives - 0.7, speck.arrives - 0.3)
    if presence == 0.0 {
      picture.put(speck.index, cold, 0.0)
      continue
    }

    heat = speck.sets - time
    melt = ease(heat, 0.0, 2.0)
    color = cold.toward(warm.toward(hot, ease(heat, 0.0, 85.0)), melt)
    lit = bench_lamp.light(color, speck.slope.times(0.7), 0.15 + 0.5 * melt)
    picture.put(speck.index, lit, presence * speck.cover * ease(speck.depth, 0.04, 0.18))
  }
}
