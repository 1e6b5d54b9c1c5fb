// What's on a die before the player cuts anything.
import math { tau }
import ../heraldry/arms { Arms, shield }
import ../heraldry/figure { Figure }
import ../rules/grid
import ../rules/point { Point }
import ./relief { Relief, ease }

// `cavity` is what the wax flows into. `chasing` is shallow ornament, which holds no wax.
pub data Artwork { cavity: Relief, chasing: Relief }

pub fn Artwork.new(coat: Arms, take lettering: Relief) -> Artwork {
  well = grid.center_of(coat.gate)
  var cavity = Relief(lettering.size)
  for hollow in coat.hollows { sink(edit cavity, hollow.figure) }
  add_details(edit cavity, coat)
  cavity.add_cord(well, well, 1.55, 1.1)

  var chasing = lettering
  add_lattice(edit chasing)
  add_borders(edit chasing)
  add_laurel(edit chasing, well)
  Artwork { cavity: cavity.blurred(0.06), chasing: chasing.blurred(0.06) }
}

// A hollow is drawn a little larger than its figure, so that it reaches the center of each of its
// cells. It has a steep wall, and then a gentle bevel.
fn sink(edit cavity: Relief, shape: Figure) {
  (low, high) = shape.bounds()
  relief.each_pixel(cavity.size, low, high, 0.3, (index, point) => {
    depth = shape.depth_at(point) + 0.25
    if depth > 0.0 {
      cavity.heights[index] = 0.5 * ease(depth, 0.0, 0.3) + 1.3 * depth / (depth + 2.2)
    }
  })
}

fn add_details(edit cavity: Relief, coat: Arms) {
  var details = Relief(cavity.size)
  for hollow in coat.hollows {
    for line in hollow.figure.details { details.add_line(line, 0.2, 0.22) }
  }

  for index, height in details.heights { cavity.heights[index] *= 1.0 - height }
}

fn add_borders(edit chasing: Relief) {
  chasing.add_line(shield.outline, 0.36, 0.3)
  for radius in [19.95, 23.55] {
    for bead in 0..180 {
      center = Point.polar(radius, tau * F64(bead) / 180.0)
      chasing.add_cord(center, center, 0.3, 0.22)
    }
  }
}

// Seal cutters dotted an empty field, so that it wouldn't look bare.
fn add_lattice(edit chasing: Relief) {
  for row in -12..=18 {
    for column in -13..=13 {
      dot = Point(F64(column), F64(row))
      if (row + column) % 2 == 0 and shield.depth_at(dot) > 0.8 {
        chasing.add_cord(dot, dot, 0.17, 0.06)
      }
    }
  }
}

// Sprays of leaves climb both sides, wherever the shield and the well leave room.
fn add_laurel(edit chasing: Relief, well: Point) {
  for side in [-1.0, 1.0] {
    for sprig in 0..36 {
      angle = tau / 4.0 - side * tau * F64(sprig) / 72.0
      stem = Point.polar(17.4, angle)
      if shield.depth_at(stem) > -1.9 or stem.distance_to(well) < 3.2 { continue }
      for radius in [16.6, 18.2] {
        add_leaf(edit chasing, stem, Point.polar(radius, angle - side * 0.075))
      }
    }
  }
}

fn add_leaf(edit chasing: Relief, stem: Point, tip: Point) {
  for step in 0..=12 {
    share = F64(step) / 12.0
    center = stem.toward(tip, share)
    width = 0.08 + share * (1.0 - share)
    chasing.add_cord(center, center, width, width * 0.6)
  }
}
