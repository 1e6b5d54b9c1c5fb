// These read the rim back from the page's pixels. It's cut in the browser's own type, so they go by
// what any font has in common.
import json
import random
import test_tabs { BrowserTab, css, wait }
import ../heraldry/commission { Commission, Order, Patron }
import ../picture/artwork { Artwork }
import ../picture/brass
import ../picture/image { Image, bench_lamp }
import ../picture/seal { Seal }
import ../player { open_bench, text_of }
import ../rules/casting { Casting }
import ../rules/point { Point }
import ../rules/verdict { Verdict }
import ../state/saves { Grooves, KeptSeal }
import ./layer

with test_tabs

// An unbroken stretch of lettering, in degrees clockwise from the top.
data Mark { from: F64, to: F64 }

fn Mark.width(self) -> F64 { @to - @from }

fn place(radius: F64, degrees: F64) -> Point { Point.polar(radius, (degrees - 90.0).to_radians()) }

fn pixel_at(cells: F64, size: Int) -> Int { ((cells / 56.0 + 0.5) * F64(size)).to_int_clamped() }

const whole_band: List<F64> = [21.75, 20.95, 22.5, 21.35]

// Finds where a canvas's rim differs from the same picture with no legend.
fn marks_on(
  tab: BrowserTab,
  canvas: Str,
  unlettered: Image,
  radii: [F64] = whole_band,
) -> List<Mark> {
  size = unlettered.size
  zoom = tab.bounding_box(css(canvas)).width / F64(size)
  var marks = List<Mark>()
  for step in -10..710 {
    degrees = F64(step) / 2.0
    is_lettered = radii.any(radius => {
      point = place(radius, degrees)
      (x, y) = (pixel_at(point.x, size), pixel_at(point.y, size))
      red: Int = tab.color_at(css(canvas), (F64(x) + 0.5) * zoom, (F64(y) + 0.5) * zoom).r
      (red - unlettered.bytes[(y * size + x) * 4]).abs() > 4
    })

    if not is_lettered { continue }
    if marks.last() is some(last) and degrees - last.to <= 1.0 {
      marks[marks.size - 1].to = degrees
    } else {
      marks.push(Mark { from: degrees, to: degrees })
    }
  }

  marks
}

fn unlettered_die(order: Order, size: Int = layer.size) -> Image {
  brass.blank_die(Artwork(Commission(order).arms, Relief(size)))
}

fn marks_on_die(tab: BrowserTab, order: Order) -> List<Mark> {
  marks_on(tab, "#brass", unlettered_die(order))
}

// The space after the cross shows how wide a space is.
fn words_of(marks: [Mark]) -> List<List<Mark>> {
  space = marks[1].from - marks[0].to
  var words = List<List<Mark>>()
  for i, mark in marks {
    if i == 0 or mark.from - marks[i - 1].to > 0.75 * space { words.push([]) }
    words[words.size - 1].push(mark)
  }

  words
}

test "Wat's legend reads clockwise from the top" {
  set_time_limit(180s)
  words = words_of(marks_on_die(open_bench(), Patron.wat.order()))
  expect words.map(word => word.size)
    == unicode.words("✠ SIGILLVM · WAT THE FORESTER · · ·").map(word => word.char_count())

  (cross, sigillum, wat) = (words[0][0], words[1], words[3])
  expect cross.from < -1.5 and cross.to > 1.5
  expect sigillum.max_by(Mark.width) == sigillum.last() and wat.max_by(Mark.width) == wat.first()
}

fn order_for(name: Str) -> Order { commission.order_for(name) else panic("that's a name") }

fn bench_for(name: Str) -> BrowserTab {
  open_bench("/?name=" + name.bytes.map(byte => "%{byte.hex(2)}").join(""))
}

// Samples the whole band, which is the same on any two dies that have the same lettering.
fn rim_of(name: Str) -> List<Int> {
  tab = bench_for(name)
  width = tab.bounding_box(player.stage).width
  reds = List.filled_by(480, step => {
    point = place(21.0 + 0.6 * F64(step % 3), F64(step) * 0.75).times(width / 56.0)
    Int(tab.color_at(css("#brass"), width / 2.0 + point.x, width / 2.0 + point.y).r)
  })

  tab.close()
  reds
}

// Counts the samples where a name's rim isn't that of these letters, taken clockwise. U+202D makes
// a browser set letters from left to right, whatever their script.
fn misprints(name: Str, clockwise: [Text]) -> Int {
  (found, wanted) = (rim_of(name), rim_of("\u{202d}" + clockwise.join("")))
  List.filled_by(found.size, i => (found[i] - wanted[i]).abs()).count(error => error > 8)
}

const he = "\u{5d4}"
const kaf = "\u{5db}"
const final_nun = "\u{5df}"
const resh = "\u{5e8}"
const shin = "\u{5e9}"

test "a Hebrew name has its heading's order" {
  set_time_limit(180s)
  expect misprints("שרה כהן", [final_nun, he, kaf, " ", he, resh, shin]) == 0
  expect misprints("Ann שרה", ["A", "N", "N", " ", he, resh, shin]) == 0
  expect misprints("Ann שרה", ["A", "N", "N", " ", shin, resh, he]) > 0
}

// Leaves out the ten marks of "✠ SIGILLVM ·", and the dots after the name.
fn name_in(marks: [Mark]) -> List<Mark> { marks[10..].filter(mark => mark.width() > 2.5) }

// Each word is one mark, and Ali is the shorter.
fn expect_ali_then_muhammad(marks: [Mark]) {
  words = name_in(marks)
  expect words.size == 2 and words[0].width() < words[1].width()
}

test "an Arabic name's words are joined, and the last comes first" {
  set_time_limit(180s)
  name = "محمد علي"
  tab = bench_for(name)
  expect text_of(tab, ".blazon") == "In pale, a bell above a lozenge"
  expect text_of(tab, ".figures dd") == "190 | 80° | 0 | 68"
  expect_ali_then_muhammad(marks_on_die(tab, order_for(name)))
}

test "so they are on its seal" {
  set_time_limit(180s)
  job = Commission(order_for("محمد علي"))
  tab = bench_for(job.order.name)
  player.pour(tab)
  tab.click("Lift the signet")
  expect_ali_then_muhammad(marks_on(tab, "#seal", unlettered_seal(job, layer.size)))
}

test "and in the cabinet" {
  set_time_limit(180s)
  job = Commission(order_for("محمد علي"))
  kept = KeptSeal {
    name: job.order.name,
    grooves: Grooves {},
    verdict: Verdict { stars: 3, percent: 100, scars: 0 },
  }

  tab = open_bench()
  tab.store(:local, "seals", json.encode(Map.of([kept], it => (job.order.key, it))))
  tab.click("Cabinet")
  wait(1s)
  expect_ali_then_muhammad(marks_on(tab, ".tile:nth-child(9) canvas", unlettered_seal(job, 336)))
}

fn unlettered_seal(job: Commission, size: Int) -> Image {
  cast = Casting(job.arms.blank_die(), job.plan.blob)
  Seal(job.order, Artwork(job.arms, Relief(size)), cast).lit_by(bench_lamp)
}

test "the longest joined name is all there, and clear of the rest of the legend" {
  set_time_limit(300s)
  order = order_for("ش".repeat(28))
  (tab, unlettered) = (bench_for(order.name), unlettered_die(order))
  marks = marks_on(tab, "#brass", unlettered)
  expect marks[..10].all(mark => mark.width() < 10.0) and name_in(marks).size == 1
  name = marks[10]
  expect name.from > marks[9].to + 2.0 and name.to < marks[0].from + 358.0

  // At some height, all that there is of each letter is its dots.
  expect [22.5, 22.3, 22.7, 22.1].any(radius => {
    dots = marks_on(tab, "#brass", unlettered, radii: [radius])
    dots.count(mark => name.from <= mark.from <= name.to) == 28
  })
}

type Alphabet = latin | digits | hebrew | arabic

// `shown` has the word's letters from left to right, each in the shape that it takes there.
data Word { alphabet: Alphabet, typed: Text = "", shown: Text = "" }

// Some letters that join on both sides, each with the first of its four shapes. Unicode lists those
// in the order: alone, last, first, middle.
const arabic_letters = [
  (0x628, 0xfe8f), (0x634, 0xfeb5), (0x637, 0xfec1), (0x639, 0xfec9), (0x641, 0xfed1),
]

fn char_for(code: Int) -> Text { "{Char.of(code) else panic("that's a character")}" }

fn random_word(edit rng: random.Rng) -> Word {
  var word = Word { alphabet: Alphabet.all[rng.below(4)] }
  size = 1 + rng.below(5)
  for i in 0..size {
    choice = rng.below(5)
    letter = char_for(match word.alphabet {
      :latin => 0x41 + choice
      :digits => 0x31 + choice
      :hebrew => 0x5d0 + choice
      :arabic => arabic_letters[choice].0
    })

    shape = (if i > 0 { 1 } else { 0 }) + (if i < size - 1 { 2 } else { 0 })
    word.typed += letter
    word.shown = match word.alphabet {
      :latin | :digits => word.shown + letter
      :hebrew => letter + word.shown
      :arabic => char_for(arabic_letters[choice].1 + shape) + word.shown
    }
  }

  word
}

// The heading runs from left to right. In it, a run of right-to-left words, with any numbers that
// follow them, goes the other way.
fn as_in_heading(words: [Word]) -> Text {
  var shown = List<Text>(), run = List<Text>()
  for word in words {
    if word.alphabet == :latin or (word.alphabet == :digits and run.is_empty()) {
      shown += replace(edit run, []) + [word.shown]
    } else {
      run.insert(0, word.shown)
    }
  }

  (shown + run).join(" ")
}

test "any mix of scripts has the order and the joins of its heading" {
  set_time_limit(600s)
  var rng = random.new(each(0..8))
  var words = List<Word>()
  while not words.any(word => word.alphabet is :hebrew | :arabic) {
    words = List.filled_by(4, _ => random_word(edit rng))
  }

  expect misprints(words.map(word => word.typed).join(" "), [as_in_heading(words)]) == 0
}
