// Pictures of the die.
import ../rules/die { Die }
import ../rules/grid { edge }
import ../rules/point { Point }
import ./artwork { Artwork }
import ./grooves
import ./image { Color, Image, bench_lamp }
import ./relief { Relief, ease }

const polished = Color(208.0, 168.0, 88.0)
const tarnished = Color(74.0, 52.0, 28.0)

pub fn blank_die(art: Artwork) -> Image {
  var picture = Image(art.cavity.size)
  relief.each_pixel_near(picture.size, Point {}, edge, (index, point) => {
    distance = point.length()
    if distance < edge {
      chamfer = point.times(-ease(distance, edge - 0.7, edge) / 16.0)
      slope = art.chasing.slope(index).times(-0.55).plus(chamfer)
      metal = polished.times(sheen(point)).toward(tarnished, art.chasing.heights[index] * 1.3)
      var color = bench_lamp.light(metal, slope, 0.6)
      depth = art.cavity.heights[index]
      if depth > 0.001 {
        color = color.toward(sunken(art.cavity, index), ease(depth, 0.0, 0.2))
      }

      picture.put(index, color, ease(distance, edge, edge - 0.1))
    }
  })

  picture
}

// Only the grooves, to lay over the blank die. This is painted at each move of the graver.
pub fn cut_grooves(art: Artwork, die: Die) -> Image {
  depths = grooves.cut_into(art.cavity, die)
  var picture = Image(depths.size)
  for link in grooves.links_of(die) {
    relief.each_pixel(depths.size, link.from, link.to, link.radius(), (index, point) => {
      depth = depths.heights[index]
      if depth > max(art.cavity.heights[index], 0.0) and point.length() < edge {
        picture.put(index, sunken(depths, index), ease(depth, 0.0, 0.2))
      }
    })
  }

  picture
}

// A face that was turned on a lathe has fine rings, which catch the light in two opposite fans.
fn sheen(point: Point) -> F64 {
  distance = point.length()
  fan = point.x * point.y / (distance * distance + 9.0)
  rings = (distance * 23.0).sin() * (distance * 5.3).sin()
  0.96 + 0.2 * fan + 0.014 * rings - 0.003 * (point.x + point.y)
}

fn sunken(depths: Relief, index: Int) -> Color {
  metal = polished.toward(tarnished, ease(depths.heights[index], -0.15, 0.4))
  bench_lamp.light(metal, depths.slope(index).times(-1.0), 0.3)
}
