// Colors, light, and the pixels that a canvas is given.
import ../rules/point { Point }

// Each part goes from 0 to 255, and may overshoot until it's put in an image.
pub data Color { red: F64, green: F64, blue: F64 }

pub fn Color.new(red: F64, green: F64, blue: F64) -> Color { Color { red, green, blue } }

pub fn Color.times(self, factor: F64) -> Color {
  Color(@red * factor, @green * factor, @blue * factor)
}

pub fn Color.toward(self, other: Color, share: F64) -> Color {
  Color(
    @red + (other.red - @red) * share,
    @green + (other.green - @green) * share,
    @blue + (other.blue - @blue) * share,
  )
}

pub fn Color.css(self) -> Text {
  "rgb({@red.to_fixed(0)} {@green.to_fixed(0)} {@blue.to_fixed(0)})"
}

// `rays` points at the lamp, and `mirror` is the way that a surface faces when it reflects it.
pub type Lamp { rays: Direction, mirror: Direction }

data Direction { x: F64, y: F64, z: F64 }

fn Direction.new(x: F64, y: F64, z: F64) -> Direction {
  length = (x * x + y * y + z * z).sqrt()
  Direction { x: x / length, y: y / length, z: z / length }
}

fn Direction.dot(self, other: Direction) -> F64 { @x * other.x + @y * other.y + @z * other.z }

// A lamp on the same side of the signet as this point. It keeps its distance, since one that was
// straight overhead would only glare.
pub fn Lamp.new(side: Point) -> Lamp {
  over = Point.polar(26.0, side.y.atan2(side.x))
  rays = Direction(over.x, over.y, 24.0)
  Lamp { rays, mirror: Direction(rays.x, rays.y, rays.z + 1.0) }
}

pub const bench_side = Point(-16.0, -21.0)
pub const bench_lamp = Lamp(bench_side)

const flame = Color(255.0, 244.0, 222.0)

// `brightness` multiplies a surface's own color. `glint` is how much of the flame it mirrors.
pub data Shade { brightness: F64, glint: F64 }

pub fn Lamp.shade(self, slope: Point) -> Shade {
  facing = Direction(-slope.x, -slope.y, 1.0)
  aim = max(facing.dot(@mirror) * 8.0 - 7.0, 0.0)
  Shade { brightness: 0.34 + 0.95 * max(facing.dot(@rays), 0.0), glint: aim * aim * aim * aim }
}

// How a surface of this color and slope looks. Its gloss goes from 0 to 1.
pub fn Lamp.light(self, color: Color, slope: Point, gloss: F64) -> Color {
  lit = @shade(slope)
  color.times(lit.brightness).toward(flame, gloss * lit.glint)
}

// There are four bytes to a pixel. It starts out transparent.
pub data Image { size: Int, bytes: List<u8> }

pub fn Image.new(size: Int) -> Image { Image { size, bytes: List.filled(size * size * 4, u8(0)) } }

pub fn Image.put(edit self, index: Int, color: Color, opacity: F64) {
  @bytes[index * 4] = to_byte(color.red)
  @bytes[index * 4 + 1] = to_byte(color.green)
  @bytes[index * 4 + 2] = to_byte(color.blue)
  @bytes[index * 4 + 3] = to_byte(opacity * 255.0)
}

fn to_byte(level: F64) -> u8 { u8(level.to_int_clamped(0, 255)) }
