// These read the rim back from the page's pixels. It's cut in the browser's own type, so they go by
// the sizes of words and letters, or compare one rim with another.
import json
import random
import test_tabs { BrowserTab, css, wait }
import ../heraldry/commission { Commission, Order, Patron }
import ../picture/artwork { Artwork }
import ../picture/brass
import ../picture/image { Image, bench_lamp }
import ../picture/seal { Seal }
import ../player { open_bench, text_of }
import ../rules/casting { Casting }
import ../rules/point { Point }
import ../rules/verdict { Verdict }
import ../state/saves { Grooves, KeptSeal }
import ./layer

with test_tabs

// An unbroken stretch of lettering, in degrees clockwise from the top.
data Mark { from: F64, to: F64 }

fn Mark.width(self) -> F64 { @to - @from }

fn place(radius: F64, degrees: F64) -> Point { Point.polar(radius, (degrees - 90.0).to_radians()) }

fn pixel_at(cells: F64, size: Int) -> Int { ((cells / 56.0 + 0.5) * F64(size)).to_int_clamped() }

const whole_band: List<F64> = [21.75, 20.95, 22.5, 21.35]

// Finds where a canvas's rim differs from the same picture with no legend.
fn marks_on(
  tab: BrowserTab,
  canvas: Str,
  unlettered: Image,
  radii: [F64] = whole_band,
) -> List<Mark> {
  size = unlettered.size
  zoom = tab.bounding_box(css(canvas)).width / F64(size)
  var marks = List<Mark>()
  for step in -10..710 {
    degrees = F64(step) / 2.0
    is_lettered = radii.any(radius => {
      point = place(radius, degrees)
      (x, y) = (pixel_at(point.x, size), pixel_at(point.y, size))
      red: Int = tab.color_at(css(canvas), (F64(x) + 0.5) * zoom, (F64(y) + 0.5) * zoom).r
      (red - unlettered.bytes[(y * size + x) * 4]).abs() > 4
    })

    if not is_lettered { continue }
    if marks.last() is some(last) and degrees - last.to <= 1.0 {
      marks[marks.size - 1].to = degrees
    } else {
      marks.push(Mark { from: degrees, to: degrees })
    }
  }

  marks
}

fn unlettered_die(order: Order, size: Int = layer.size) -> Image {
  brass.blank_die(Artwork(Commission(order).arms, Relief(size)))
}

fn marks_on_die(tab: BrowserTab, order: Order) -> List<Mark> {
  marks_on(tab, "#brass", unlettered_die(order))
}

// The space after the cross shows how wide a space is.
fn words_of(marks: [Mark]) -> List<List<Mark>> {
  space = marks[1].from - marks[0].to
  var words = List<List<Mark>>()
  for i, mark in marks {
    if i == 0 or mark.from - marks[i - 1].to > 0.75 * space { words.push([]) }
    words[words.size - 1].push(mark)
  }

  words
}

test "Wat's legend reads clockwise from the top" {
  set_time_limit(180s)
  words = words_of(marks_on_die(open_bench(), Patron.wat.order()))
  expect words.map(word => word.size)
    == unicode.words("✠ SIGILLVM · WAT THE FORESTER · · ·").map(word => word.char_count())

  (cross, sigillum, wat) = (words[0][0], words[1], words[3])
  expect cross.from < -1.5 and cross.to > 1.5
  expect sigillum.max_by(Mark.width) == sigillum.last() and wat.max_by(Mark.width) == wat.first()
}

fn order_for(name: Str) -> Order { commission.order_for(name) else panic("that's a name") }

fn bench_for(name: Str) -> BrowserTab {
  open_bench("/?name=" + name.bytes.map(byte => "%{byte.hex(2)}").join(""))
}

// Samples the whole band, which is the same on any two dies that have the same lettering.
fn rim_of(name: Str) -> List<Int> {
  tab = bench_for(name)
  width = tab.bounding_box(player.stage).width
  reds = List.filled_by(480, step => {
    point = place(21.0 + 0.6 * F64(step % 3), F64(step) * 0.75).times(width / 56.0)
    Int(tab.color_at(css("#brass"), width / 2.0 + point.x, width / 2.0 + point.y).r)
  })

  tab.close()
  reds
}

// Makes a browser set these letters from left to right, whatever their script. The last mark ends
// them as a right-to-left letter would, so that a space after them is kerned in the same way.
fn clockwise(letters: [Text]) -> Text { "\u{202d}" + letters.join("") + "\u{202c}\u{200f}" }

// Counts the samples where a name's rim differs from that of its letters, spelled out clockwise.
fn misprints(name: Str, spelled_out: Str) -> Int {
  (found, wanted) = (rim_of(name), rim_of(spelled_out))
  List.filled_by(found.size, i => (found[i] - wanted[i]).abs()).count(error => error > 8)
}

const he = "\u{5d4}"
const kaf = "\u{5db}"
const final_nun = "\u{5df}"
const resh = "\u{5e8}"
const shin = "\u{5e9}"

test "a Hebrew name has its heading's order" {
  set_time_limit(180s)
  expect misprints("שרה כהן", clockwise([final_nun, he, kaf, " ", he, resh, shin])) == 0
  expect misprints("Ann שרה", "ANN " + clockwise([he, resh, shin])) == 0
  expect misprints("Ann שרה", "ANN " + clockwise([shin, resh, he])) > 0
}

// Leaves out the ten marks of "✠ SIGILLVM ·", and the dots after the name.
fn name_in(marks: [Mark]) -> List<Mark> { marks[10..].filter(mark => mark.width() > 2.5) }

// Each word is one mark, and Ali is the shorter.
fn expect_ali_then_muhammad(marks: [Mark]) {
  words = name_in(marks)
  expect words.size == 2 and words[0].width() < words[1].width()
}

test "an Arabic name's words are joined, and the last comes first" {
  set_time_limit(180s)
  name = "محمد علي"
  tab = bench_for(name)
  expect text_of(tab, ".blazon") == "In pale, a bell above a lozenge"
  expect text_of(tab, ".figures dd") == "190 | 80° | 0 | 68"
  expect_ali_then_muhammad(marks_on_die(tab, order_for(name)))
}

test "an Arabic name's words are joined and in order on its seal" {
  set_time_limit(180s)
  puzzle = Commission(order_for("محمد علي"))
  tab = bench_for(puzzle.order.name)
  player.pour(tab)
  tab.click("Lift the signet")
  expect_ali_then_muhammad(marks_on(tab, "#seal", unlettered_seal(puzzle, layer.size)))
}

test "an Arabic name's words are joined and in order in the cabinet" {
  set_time_limit(180s)
  puzzle = Commission(order_for("محمد علي"))
  kept = KeptSeal {
    name: puzzle.order.name,
    grooves: Grooves {},
    verdict: Verdict { stars: 3, percent: 100, scars: 0 },
  }

  tab = open_bench()
  tab.store(:local, "seals", json.encode(Map.of([kept], it => (puzzle.order.key, it))))
  tab.click("Cabinet")
  wait(1s)
  expect_ali_then_muhammad(marks_on(tab, ".tile:nth-child(9) canvas", unlettered_seal(puzzle, 336)))
}

fn unlettered_seal(puzzle: Commission, size: Int) -> Image {
  cast = Casting(puzzle.arms.blank_die(), puzzle.plan.blob)
  Seal(puzzle.order, Artwork(puzzle.arms, Relief(size)), cast).lit_by(bench_lamp)
}

// The stretch that a name takes up, which has to be clear of the rest of the legend.
fn long_name_in(marks: [Mark]) -> Mark {
  expect marks[..10].all(mark => mark.width() < 10.0)
  parts = name_in(marks)
  name = Mark { from: parts[0].from, to: parts[parts.size - 1].to }
  expect name.from > marks[9].to + 2.0 and name.to < marks[0].from + 358.0
  name
}

test "the longest joined name is all there, and clear of the rest of the legend" {
  set_time_limit(300s)
  order = order_for("ش".repeat(28))
  (tab, unlettered) = (bench_for(order.name), unlettered_die(order))
  marks = marks_on(tab, "#brass", unlettered)
  name = long_name_in(marks)
  expect name_in(marks).size == 1

  // At some height, all that there is of each letter is its dots.
  expect [22.5, 22.3, 22.7, 22.1].any(radius => {
    dots = marks_on(tab, "#brass", unlettered, radii: [radius])
    dots.count(mark => name.from <= mark.from <= name.to) == 28
  })
}

test "a name that's too wide for the rim is set smaller" {
  set_time_limit(300s)

  // U+FEB6 is the widest shape of an Arabic letter, and the other makes three capitals.
  order = order_for(each("\u{feb6}", "ﬄ").repeat(28))
  expect long_name_in(marks_on_die(bench_for(order.name), order)).width() > 240.0
}

test "Greek and Cyrillic are spaced out as Latin is, and an accent stays with its letter" {
  set_time_limit(180s)
  order = order_for("Zoe\u{308} Σοφία Иван")
  words = words_of(marks_on_die(bench_for(order.name), order))
  expect words.map(word => word.size) == [1, 8, 1, 3, 5, 4, 1, 1, 1, 1]
}

test "a name with nothing to show leaves only dots" {
  set_time_limit(180s)
  order = order_for("\u{200f}")
  expect name_in(marks_on_die(bench_for(order.name), order)).is_empty()
}

test "no letter from Unicode's right-to-left blocks is set by itself" {
  for (first, last) in [
    (0x590, 0x8ff), (0xfb1d, 0xfdff), (0xfe70, 0xfeff), (0x10800, 0x10fff), (0x1e800, 0x1efff),
  ] {
    for code in first..=last {
      if Char.of(code) is some(char) and unicode.is_letter(char) {
        expect not can_stand_alone(char)
      }
    }
  }
}

// Devanagari and Mongolian run from left to right, but are joined. U+202E turns any letters round.
expect not "कᠮ\u{202e}".chars.any(can_stand_alone)
expect "O'Neil-Ǆ & #1 山田さん 김 🐝".chars.all(can_stand_alone)

type Alphabet = latin | digits | hebrew | arabic

// `shown` has the word's letters from left to right, each in the shape that it takes there.
data Word { alphabet: Alphabet, typed: Text = "", shown: Text = "" }

// Some letters that join on both sides, each with the first of its four shapes. Unicode lists those
// in the order: alone, last, first, middle.
const arabic_letters = [
  (0x628, 0xfe8f), (0x634, 0xfeb5), (0x637, 0xfec1), (0x639, 0xfec9), (0x641, 0xfed1),
]

fn char_for(code: Int) -> Text { "{Char.of(code) else panic("that's a character")}" }

fn random_word(edit rng: random.Rng) -> Word {
  var word = Word { alphabet: Alphabet.all[rng.below(4)] }
  size = 1 + rng.below(5)
  for i in 0..size {
    choice = rng.below(5)
    letter = char_for(match word.alphabet {
      :latin => 0x41 + choice
      :digits => 0x31 + choice
      :hebrew => 0x5d0 + choice
      :arabic => arabic_letters[choice].0
    })

    shape = (if i > 0 { 1 } else { 0 }) + (if i < size - 1 { 2 } else { 0 })
    word.typed += letter
    word.shown = match word.alphabet {
      :latin | :digits => word.shown + letter
      :hebrew => letter + word.shown
      :arabic => char_for(arabic_letters[choice].1 + shape) + word.shown
    }
  }

  word
}

// The heading runs from left to right. In it, a run of right-to-left words, with any numbers that
// follow them, goes the other way.
fn as_in_heading(words: [Word]) -> Text {
  var shown = List<Text>(), run = List<Text>()
  for word in words {
    if word.alphabet == :latin or (word.alphabet == :digits and run.is_empty()) {
      if not run.is_empty() { shown.push(clockwise([run.join(" ")])) }
      run.clear()
      shown.push(word.shown)
    } else {
      run.insert(0, word.shown)
    }
  }

  if not run.is_empty() { shown.push(clockwise([run.join(" ")])) }
  shown.join(" ")
}

test "any mix of scripts has the order and the joins of its heading" {
  set_time_limit(600s)
  var rng = random.new(each(0..8))
  var words = List<Word>()
  while not words.any(word => word.alphabet is :hebrew | :arabic) {
    words = List.filled_by(4, _ => random_word(edit rng))
  }

  expect misprints(words.map(word => word.typed).join(" "), as_in_heading(words)) == 0
}
