import ../rules/casting { Casting }
import ../rules/checklist
import ../rules/fixtures { fingerprint }
import ../rules/verdict

fn expect_winnable(order: Order) {
  puzzle = Commission(order)
  expect puzzle.plan.die.cells_of(:hollow) == puzzle.arms.blank_die().cells_of(:hollow)
  expect verdict.judge(Casting(puzzle.plan.die, puzzle.plan.blob), puzzle.par()).stars == 3
  expect verdict.judge(Casting(puzzle.arms.blank_die(), puzzle.plan.blob), puzzle.par()).percent
    == 0
  expect puzzle.arms.hollows.all(it => checklist.readiness(puzzle.plan.die, it.cells) == :joined)
}

test "every patron's seal can earn three stars" { expect_winnable(each(Patron.all).order()) }

test "the seal for any name can earn three stars" {
  expect_winnable(order_for("Guest {each(0..12)}") else panic("that's a name"))
}

test "the search finds arms for any layout, from any seed" (layout: Layout, seed: u32) {
  set_time_limit(300s)
  expect_winnable(Order { ..Patron.wat.order(), layout, seed })
}

// Saved grooves only make sense on the arms that they were cut into.
test "the patrons' arms don't change" {
  expect Patron.all.map(patron => Commission(patron.order()).arms.blazon) == [
    "In pale, an acorn above a rose",
    "A bend between a martlet and an escallop",
    "In pale two towers, in fess two bells",
    "A chevron between three martlets",
    "A fess between two crescents and a tower",
    "In chief two stars, in base an owl",
    "Four roses about a fleur-de-lis",
    "Three crowns in chief, above three fish",
  ]
}

expect order_for(" \t ") is none
expect order_for(" Zoë ")?.seed == order_for("ZOË")?.seed
expect order_for("Ada")?.seed != order_for("Bob")?.seed
expect order_for("wat")?.key != Patron.wat.order().key
expect order_for("é".repeat(500))?.name == "é".repeat(28)

// All that saved grooves and stars depend on. If a test of this fails, the change would put
// people's saves on a different puzzle, so don't just paste in the new answer.
fn puzzle_of(order: Order) -> Text {
  puzzle = Commission(order)
  (die, blob) = (puzzle.arms.blank_die(), puzzle.plan.blob)
  crest = fingerprint(die.cells_of(:hollow))
  "crest {crest}, well {die.gate}, wax {blob.cells} at {blob.heat}°, par {puzzle.par()}"
}

fn patrons_puzzle(patron: Patron) -> Text { puzzle_of(patron.order()) }

fn names_puzzle(name: Text) -> Text {
  order = order_for(name) else panic("that's a name")
  "{order.layout.name}, {puzzle_of(order)}"
}

test patrons_puzzle {
  :wat     => "crest 89b84ce7, well 737, wax 205 at 80°, par 32"
  :margery => "crest 3be9d199, well 1111, wax 290 at 90°, par 70"
  :anselm  => "crest 50e72ba0, well 737, wax 245 at 95°, par 69"
  :joan    => "crest adb3674e, well 1111, wax 310 at 100°, par 98"
  :hugh    => "crest 969083da, well 2251, wax 290 at 95°, par 84"
  :osric   => "crest 80a4e9e4, well 1111, wax 260 at 95°, par 99"
  :hild    => "crest 5adf7533, well 1111, wax 280 at 90°, par 113"
  :isolde  => "crest c0524658, well 1111, wax 260 at 90°, par 148"
}

// Between them, these have every layout and every well.
test names_puzzle {
  "Zoë & Co #1"  => "pair, crest ccb6caaf, well 2251, wax 210 at 85°, par 74"
  "Ada Lovelace" => "trio, crest 29b8fb54, well 737, wax 285 at 85°, par 74"
  "İpek"         => "bend, crest 68e8ab7d, well 1111, wax 270 at 100°, par 63"
  "Bob"          => "cross, crest 075bb9c4, well 2251, wax 275 at 100°, par 94"
  "Tom"          => "chevron, crest a766c9fe, well 2251, wax 350 at 90°, par 111"
  "Mary Ann"     => "fess, crest 5341f85f, well 737, wax 275 at 100°, par 95"
  "X"            => "saltire, crest 24b14a19, well 1111, wax 265 at 95°, par 121"
  "Иван"         => "pile, crest b1e24241, well 2251, wax 245 at 100°, par 94"
}

expect names_puzzle("Wolfeschlegelsteinhausenbergerdorff")
  == "cross, crest f281a7cb, well 2251, wax 205 at 100°, par 109"

test "saves are still found under the keys that they were put under" {
  expect Patron.all.map(patron => patron.order().key).join(" ")
    == "wat margery anselm joan hugh osric hild isolde"
  expect order_for(" Zoë  & CO ")?.key == "for zoë  & co"
}

// The cabinet and the address keep only an order's name.
test "an order's own name leads back to it" (typed: Text, padding: u8) {
  order = order_for("n".repeat(padding % 30) + " " + typed) else return
  expect order_for(order.name) == order
}
