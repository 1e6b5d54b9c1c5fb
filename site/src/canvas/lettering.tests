// These read the rim back from the page's pixels. It's cut in the browser's own type, so they go by
// what any font has in common.
import test_tabs { BrowserTab, css }
import ../heraldry/commission { Commission, Order, Patron }
import ../picture/artwork { Artwork }
import ../picture/brass
import ../picture/image { Image }
import ../player { open_bench }
import ../rules/point { Point }
import ./layer

with test_tabs

// An unbroken stretch of lettering, in degrees clockwise from the top.
data Mark { from: F64, to: F64 }

fn Mark.width(self) -> F64 { @to - @from }

fn place(radius: F64, degrees: F64) -> Point { Point.polar(radius, (degrees - 90.0).to_radians()) }

fn pixel_at(cells: F64, size: Int) -> Int { ((cells / 56.0 + 0.5) * F64(size)).to_int_clamped() }

// Finds where a canvas's rim differs from the same picture with no legend.
fn marks_on(tab: BrowserTab, canvas: Str, unlettered: Image) -> List<Mark> {
  size = unlettered.size
  zoom = tab.bounding_box(css(canvas)).width / F64(size)
  var marks = List<Mark>()
  for step in -10..710 {
    degrees = F64(step) / 2.0
    is_lettered = [21.75, 20.95, 22.5, 21.35].any(radius => {
      point = place(radius, degrees)
      (x, y) = (pixel_at(point.x, size), pixel_at(point.y, size))
      red: Int = tab.color_at(css(canvas), (F64(x) + 0.5) * zoom, (F64(y) + 0.5) * zoom).r
      (red - unlettered.bytes[(y * size + x) * 4]).abs() > 4
    })

    if not is_lettered { continue }
    if marks.last() is some(last) and degrees - last.to <= 1.0 {
      marks[marks.size - 1].to = degrees
    } else {
      marks.push(Mark { from: degrees, to: degrees })
    }
  }

  marks
}

fn marks_on_die(tab: BrowserTab, order: Order) -> List<Mark> {
  marks_on(tab, "#brass", brass.blank_die(Artwork(Commission(order).arms, Relief(layer.size))))
}

// The space after the cross shows how wide a space is.
fn words_of(marks: [Mark]) -> List<List<Mark>> {
  space = marks[1].from - marks[0].to
  var words = List<List<Mark>>()
  for i, mark in marks {
    if i == 0 or mark.from - marks[i - 1].to > 0.75 * space { words.push([]) }
    words[words.size - 1].push(mark)
  }

  words
}

test "Wat's legend reads clockwise from the top" {
  set_time_limit(180s)
  words = words_of(marks_on_die(open_bench(), Patron.wat.order()))
  expect words.map(word => word.size)
    == unicode.words("✠ SIGILLVM · WAT THE FORESTER · · ·").map(word => word.char_count())

  (cross, sigillum, wat) = (words[0][0], words[1], words[3])
  expect cross.from < -1.5 and cross.to > 1.5
  expect sigillum.max_by(Mark.width) == sigillum.last() and wat.max_by(Mark.width) == wat.first()
}
