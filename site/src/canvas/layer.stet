// The stage is a stack of canvases, so that each is painted only when what it shows has changed.
import browser
import ../picture/image { Image }

// The width of each layer, in pixels.
pub const size = 896

pub fn pen_of(id: Str) -> CanvasRenderingContext2D? {
  (try (try document.get_element_by_id(id)).as<HTMLCanvasElement>()).get_context("2d")
}

pub fn show(id: Str, picture: Image) {
  pen = pen_of(id) else return
  pen.put_image_data(ImageData(Uint8ClampedArray(picture.bytes), picture.size), 0, 0)
}
