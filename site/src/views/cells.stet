// The die's true cells, for close work. The pictures beneath blend them and smooth their edges.
import browser
import math { tau }
import ../canvas/layer
import ../picture/lens
import ../rules/die { Cut }
import ../rules/grid { Cell }
import ../rules/point { Point }
import ../state/engraving
import ../state/looking
import ../state/pouring

// From a cell's center to its corners.
const corners = List.filled_by(6, i => Point.polar(1.0 / 3.0.sqrt(), tau * F64(i) / 6.0))

const face = grid.cells_where(grid.is_on_face)

// Each kind of cut has a tint, and a border inside its outline. The borders differ in size and
// weight as well as in color, and still show over wax.
table Marking | cuts: [Cut]      | tint: Str                | border: Str | size: F64 | weight: F64 {
  brass       | [:metal]         | "rgb(226 189 112 / 0.6)" | ""          | 0.0       | 0.0
  hollow      | [:hollow, :well] | "rgb(40 24 12 / 0.7)"    | "#b8975a"   | 0.88      | 0.035
  wide        | [:wide]          | "rgb(150 52 10 / 0.7)"   | "#ffa04d"   | 0.72      | 0.14
  narrow      | [:narrow]        | "rgb(8 84 76 / 0.7)"     | "#6ff0d0"   | 0.4       | 0.08
}

pub view Cells() {
  task paint {
    restart on engraving.die, looking.shown, pouring.phase, pouring.tick

    await next_draw()
    loop {
      draw_cells(layer.wiped("cells", looking.shown) else return)
      await Window.wait_for(["resize"])
    }
  }

  <canvas id="cells"></canvas>
}

fn draw_cells(pen: CanvasRenderingContext2D) {
  // This takes in the cells whose centers are just outside the frame.
  in_sight =
    face.filter(cell => lens.is_in_frame(looking.shown.spot_of(grid.center_of(cell)).times(0.9)))
  for marking in Marking.all {
    cells = in_sight.filter(cell => marking.cuts.has(engraving.die.cuts[cell]))
    pen.fill_style = marking.tint
    for cell in cells.filter(it => not shows_wax(it)) {
      trace_hexagon(pen, cell, 1.0)
      pen.fill()
    }

    if marking != :brass {
      outline(pen, cells, marking.size, marking.weight, marking.border)
    }
  }

  outline(pen, in_sight, 1.0, 0.04, "rgb(50 32 14 / 0.45)")
}

fn shows_wax(cell: Cell) -> Bool {
  pouring.phase != :engraving and pouring.latest is some(cast) and cast.has_wax(cell, pouring.tick)
}

fn outline(pen: CanvasRenderingContext2D, cells: [Cell], size: F64, weight: F64, color: Str) {
  pen.line_width = weight
  pen.stroke_style = color
  for cell in cells {
    trace_hexagon(pen, cell, size)
    pen.stroke()
  }
}

// Each cell has its own path, since one path of a thousand cells is slower to draw.
fn trace_hexagon(pen: CanvasRenderingContext2D, cell: Cell, size: F64) {
  center = grid.center_of(cell)
  pen.begin_path()
  for corner in corners {
    pen.line_to(center.x + corner.x * size, center.y + corner.y * size)
  }

  pen.close_path()
}
