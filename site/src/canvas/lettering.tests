// These read the rim back from the page's pixels. It's cut in the browser's own type, so they go by
// what any font has in common.
import test_tabs { BrowserTab, css }
import ../heraldry/commission { Commission, Order, Patron }
import ../picture/artwork { Artwork }
import ../picture/brass
import ../picture/image { Image }
import ../player { open_bench, text_of }
import ../rules/point { Point }
import ./layer

with test_tabs

// An unbroken stretch of lettering, in degrees clockwise from the top.
data Mark { from: F64, to: F64 }

fn Mark.width(self) -> F64 { @to - @from }

fn place(radius: F64, degrees: F64) -> Point { Point.polar(radius, (degrees - 90.0).to_radians()) }

fn pixel_at(cells: F64, size: Int) -> Int { ((cells / 56.0 + 0.5) * F64(size)).to_int_clamped() }

// Finds where a canvas's rim differs from the same picture with no legend.
fn marks_on(tab: BrowserTab, canvas: Str, unlettered: Image) -> List<Mark> {
  size = unlettered.size
  zoom = tab.bounding_box(css(canvas)).width / F64(size)
  var marks = List<Mark>()
  for step in -10..710 {
    degrees = F64(step) / 2.0
    is_lettered = [21.75, 20.95, 22.5, 21.35].any(radius => {
      point = place(radius, degrees)
      (x, y) = (pixel_at(point.x, size), pixel_at(point.y, size))
      red: Int = tab.color_at(css(canvas), (F64(x) + 0.5) * zoom, (F64(y) + 0.5) * zoom).r
      (red - unlettered.bytes[(y * size + x) * 4]).abs() > 4
    })

    if not is_lettered { continue }
    if marks.last() is some(last) and degrees - last.to <= 1.0 {
      marks[marks.size - 1].to = degrees
    } else {
      marks.push(Mark { from: degrees, to: degrees })
    }
  }

  marks
}

fn marks_on_die(tab: BrowserTab, order: Order) -> List<Mark> {
  marks_on(tab, "#brass", brass.blank_die(Artwork(Commission(order).arms, Relief(layer.size))))
}

// The space after the cross shows how wide a space is.
fn words_of(marks: [Mark]) -> List<List<Mark>> {
  space = marks[1].from - marks[0].to
  var words = List<List<Mark>>()
  for i, mark in marks {
    if i == 0 or mark.from - marks[i - 1].to > 0.75 * space { words.push([]) }
    words[words.size - 1].push(mark)
  }

  words
}

test "Wat's legend reads clockwise from the top" {
  set_time_limit(180s)
  words = words_of(marks_on_die(open_bench(), Patron.wat.order()))
  expect words.map(word => word.size)
    == unicode.words("✠ SIGILLVM · WAT THE FORESTER · · ·").map(word => word.char_count())

  (cross, sigillum, wat) = (words[0][0], words[1], words[3])
  expect cross.from < -1.5 and cross.to > 1.5
  expect sigillum.max_by(Mark.width) == sigillum.last() and wat.max_by(Mark.width) == wat.first()
}

fn order_for(name: Str) -> Order { commission.order_for(name) else panic("that's a name") }

fn bench_for(name: Str) -> BrowserTab {
  open_bench("/?name=" + name.bytes.map(byte => "%{byte.hex(2)}").join(""))
}

// Samples the whole band, which is the same on any two dies that have the same lettering.
fn rim_of(name: Str) -> List<Int> {
  tab = bench_for(name)
  width = tab.bounding_box(player.stage).width
  reds = List.filled_by(480, step => {
    point = place(21.0 + 0.6 * F64(step % 3), F64(step) * 0.75).times(width / 56.0)
    Int(tab.color_at(css("#brass"), width / 2.0 + point.x, width / 2.0 + point.y).r)
  })

  tab.close()
  reds
}

// Counts the samples where a name's rim isn't that of these letters, taken clockwise. U+202D makes
// a browser set letters from left to right, whatever their script.
fn misprints(name: Str, clockwise: [Text]) -> Int {
  (found, wanted) = (rim_of(name), rim_of("\u{202d}" + clockwise.join("")))
  List.filled_by(found.size, i => (found[i] - wanted[i]).abs()).count(error => error > 8)
}

const he = "\u{5d4}"
const kaf = "\u{5db}"
const final_nun = "\u{5df}"
const resh = "\u{5e8}"
const shin = "\u{5e9}"

test "a Hebrew name has its heading's order" {
  set_time_limit(180s)
  expect misprints("שרה כהן", [final_nun, he, kaf, " ", he, resh, shin]) == 0
  expect misprints("Ann שרה", ["A", "N", "N", " ", he, resh, shin]) == 0
  expect misprints("Ann שרה", ["A", "N", "N", " ", shin, resh, he]) > 0
}

test "an Arabic name's words are joined, and the last comes first" {
  set_time_limit(180s)
  name = "محمد علي"
  tab = bench_for(name)
  expect text_of(tab, ".blazon") == "In pale, a bell above a lozenge"
  expect text_of(tab, ".figures dd") == "190 | 80° | 0 | 68"

  // Ali is the shorter word.
  words = name_in(marks_on_die(tab, order_for(name)))
  expect words.size == 2 and words[0].width() < words[1].width()
}

// Leaves out the ten marks of "✠ SIGILLVM ·", and the dots after the name.
fn name_in(marks: [Mark]) -> List<Mark> { marks[10..].filter(mark => mark.width() > 2.5) }
