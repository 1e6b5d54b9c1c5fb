// Sets the legend round the rim in the browser's own type, and reads it back as a relief.
import browser
import math { tau }
import unicode
import ../picture/relief { Relief }

const opening = "✠ SIGILLVM · "
const fewest_places = 36

// Browsers round tiny font sizes, so this file measures in twentieths of a cell.
const units_per_cell = 20.0
const baseline = 416.0
const circumference = tau * baseline
const letter_height = 0.24

// The band between the two rings of beads.
const band_middle = 435.0
const band_depth = 52.0

// What's set at one place on the rim. That's usually a single letter, but it may be a whole name,
// as a line of type at some share of its full size.
type Setting = letter | line(scale: F64)
data Piece { text: Text, width: F64, setting: Setting = :letter }

pub fn relief_of(name: Str, size: Int) -> Relief {
  pen = OffscreenCanvas(size, size).get_context("2d", will_read_frequently: true)
    else panic("a new canvas has a 2D context")
  scale = F64(size) / relief.span / units_per_cell
  pen.translate(F64(size) / 2.0, F64(size) / 2.0)
  pen.scale(scale, scale)
  pen.font = "bold 56px Palatino, 'Palatino Linotype', Georgia, serif"
  pen.text_align = :center
  pen.direction = :ltr  // As the heading is.
  write_round(pen, letters_of(pen, unicode.upper(name)))

  pixels = pen.get_image_data(0, 0, size, size).data.list()
  heights = List.filled_by(size * size, index => F64(pixels[index * 4 + 3]) / 255.0 * letter_height)
  Relief { size, heights }.blurred(0.06)
}

// A name is spaced out letter by letter, unless that would spoil it or it wouldn't fit. Then it's
// set as one line, so the browser orders and joins it as it does the heading.
fn letters_of(pen: OffscreenCanvasRenderingContext2D, name: Str) -> List<Piece> {
  if name.chars.all(can_stand_alone) {
    spaced = apart(pen, "{opening}{name} ")
    letters = spaced + dots(pen, spaced.size)
    if room_beside(letters) >= 0.0 { return letters }
  }

  // Letters that snap to whole pixels would look ragged once they're bent.
  pen.text_rendering = :geometric_precision
  (before, after) = (apart(pen, opening), apart(pen, " "))

  // A tenth of the room is kept for the gaps.
  line = line_of(pen, name, 0.9 * room_beside(before + after))
  places = (line.width / circumference * F64(fewest_places)).ceil().to_int_clamped()
  before + [line] + after + dots(pen, before.size + places + after.size)
}

// Whether a character runs from left to right and joins no other. One whose script isn't listed is
// taken not to, since a line of type is never wrong.
fn can_stand_alone(char: Char) -> Bool {
  // These belong to no one script, but run from right to left or make others do so.
  if char is '\u{600}'..='\u{8ff}' | '\u{1e800}'..='\u{1efff}' { return false }
  if char is '\u{200f}' | '\u{202b}' | '\u{202e}' | '\u{2067}' { return false }
  match unicode.script(char) {
    :common | :inherited | :latin | :greek | :cyrillic => true
    :armenian | :georgian | :ethiopic | :thai | :lao => true
    :han | :hiragana | :katakana | :bopomofo | :hangul => true
    else => false
  }
}

// An accent stays with its letter.
fn apart(pen: OffscreenCanvasRenderingContext2D, text: Str) -> List<Piece> {
  unicode.graphemes(text)
    .map(letter => Piece { text: letter, width: pen.measure_text(letter).width })
}

// A short legend is eked out with dots.
fn dots(pen: OffscreenCanvasRenderingContext2D, places_taken: Int) -> List<Piece> {
  apart(pen, "· ".repeat(max(fewest_places - places_taken, 0).ceil_div(2)))
}

fn room_beside(pieces: [Piece]) -> F64 { circumference - pieces.sum(piece => piece.width) }

// A line is set smaller if it's too long for its room, or too tall for the band.
fn line_of(pen: OffscreenCanvasRenderingContext2D, text: Str, room: F64) -> Piece {
  ink = pen.measure_text(text)
  width = 2.0 * max(ink.actual_bounding_box_left, ink.actual_bounding_box_right)
  depth = ink.actual_bounding_box_ascent + ink.actual_bounding_box_descent
  scale = 1.0 / max(1.0, max(width / room, depth / band_depth))
  Piece { text, width: width * scale, setting: :line(scale) }
}

// Spreads the letters round the whole circle, with the first at the top.
fn write_round(pen: OffscreenCanvasRenderingContext2D, letters: [Piece]) {
  gap = room_beside(letters) / F64(letters.size)
  pen.rotate(-(letters[0].width + gap) / baseline / 2.0)
  for piece in letters {
    half_turn = (piece.width + gap) / baseline / 2.0
    pen.rotate(half_turn)
    match piece.setting {
      :letter => pen.fill_text(piece.text, 0, -baseline)
      :line(scale) => write_bent(pen, piece.text, scale, half_turn)
    }

    pen.rotate(half_turn)
  }
}

// Bends a line along the middle of the band, as far as `half_turn` each way. Each thin wedge of the
// rim shows its own part of the line, and is too narrow to look straight.
fn write_bent(pen: OffscreenCanvasRenderingContext2D, text: Str, scale: F64, half_turn: F64) {
  ink = pen.measure_text(text)
  drop = (ink.actual_bounding_box_ascent - ink.actual_bounding_box_descent) / 2.0
  wedge = tau / 360.0
  wedges = (half_turn / wedge).ceil().to_int_clamped()
  for step in -wedges..=wedges {
    angle = F64(step) * wedge
    pen.save()
    pen.rotate(angle)
    pen.begin_path()
    pen.move_to(0, 0)
    pen.arc(0, 0, band_middle + band_depth, -tau / 4.0 - wedge / 2.0, -tau / 4.0 + wedge / 2.0)
    pen.clip()

    // Where two wedges share a pixel their inks add up, and so leave no seam.
    pen.global_composite_operation = :lighter
    pen.translate(-angle * baseline, -band_middle)
    pen.scale(scale, scale)
    pen.fill_text(text, 0, drop)
    pen.restore()
  }
}
