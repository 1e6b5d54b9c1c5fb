// Sets the legend round the rim in the browser's own type, and reads it back as a relief.
import browser
import math { tau }
import unicode
import ../picture/relief { Relief }

// Browsers round tiny font sizes, so this file measures in twentieths of a cell.
const units_per_cell = 20.0
const baseline = 416.0
const circumference = tau * baseline
const letter_height = 0.24

pub fn relief_of(legend: Str, size: Int) -> Relief {
  pen = OffscreenCanvas(size, size).get_context("2d", will_read_frequently: true)
    else panic("a new canvas has a 2D context")
  scale = F64(size) / relief.span / units_per_cell
  pen.translate(F64(size) / 2.0, F64(size) / 2.0)
  pen.scale(scale, scale)
  pen.font = "bold 56px Palatino, 'Palatino Linotype', Georgia, serif"
  pen.text_align = :center
  write_round(pen, letters_of("✠ {legend} "))

  pixels = pen.get_image_data(0, 0, size, size).data.list()
  heights = List.filled_by(size * size, index => F64(pixels[index * 4 + 3]) / 255.0 * letter_height)
  Relief { size, heights }.blurred(0.06)
}

// A short legend is eked out with dots, and an accent stays with its letter.
fn letters_of(legend: Str) -> List<Text> {
  var letters = unicode.graphemes(legend).map(letter => "{letter}")
  while letters.size < 36 { letters.extend(["·", " "]) }

  letters
}

// Spreads the letters round the whole circle, with the first at the top.
fn write_round(pen: OffscreenCanvasRenderingContext2D, letters: [Text]) {
  widths = letters.map(letter => pen.measure_text(letter).width)
  gap = (circumference - widths.sum()) / F64(letters.size)
  pen.rotate(-(widths[0] + gap) / baseline / 2.0)
  for i, letter in letters {
    half_turn = (widths[i] + gap) / baseline / 2.0
    pen.rotate(half_turn)
    pen.fill_text(letter, 0, -baseline)
    pen.rotate(half_turn)
  }
}
