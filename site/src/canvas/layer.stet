// The stage is a stack of canvases, so that each is painted only when what it shows has changed.
import browser
import math { tau }
import ../picture/image { Image }
import ../picture/lens { Lens }
import ../picture/relief
import ../rules/point { Point }

// The width of each layer, in pixels.
pub const size = 896

pub fn pen_of(id: Str) -> CanvasRenderingContext2D? {
  (try (try document.get_element_by_id(id)).as<HTMLCanvasElement>()).get_context("2d")
}

pub fn show(id: Str, picture: Image) {
  pen = pen_of(id) else return
  pen.put_image_data(ImageData(Uint8ClampedArray(picture.bytes), picture.size), 0, 0)
}

// Returns a pen that measures in cells from the middle of the die.
pub fn cell_pen(id: Str) -> CanvasRenderingContext2D? {
  pen = try pen_of(id)
  width = F64(pen.canvas.width)
  pen.set_transform(width / relief.span, 0, 0, width / relief.span, width / 2.0, width / 2.0)
  pen
}

// Wipes a layer that isn't stretched with the die, and returns a pen that draws on it through the
// lens. The layer gets a pixel for each of the screen's, so its lines are sharp at any power.
pub fn wiped(id: Str, through: Lens) -> CanvasRenderingContext2D? {
  canvas = (try pen_of(id)).canvas
  pixels = (F64(canvas.client_width) * window.device_pixel_ratio).round().to_int_clamped()
  canvas.width = pixels
  canvas.height = pixels
  pen = try cell_pen(id)
  origin = through.spot_of(Point {})
  pen.translate(origin.x, origin.y)
  pen.scale(through.power(), through.power())
  pen
}

pub fn trace_circle(pen: CanvasRenderingContext2D, center: Point, radius: F64) {
  pen.begin_path()
  pen.arc(center.x, center.y, radius, 0, tau)
}
