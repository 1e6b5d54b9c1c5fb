// A commission is one puzzle: somebody's arms, and the wax that has to fill them.
import random
import unicode
import ../rules/casting { Casting }
import ../rules/die { Die }
import ../rules/master { Plan }
import ../rules/verdict
import ./arms { Arms, Layout }

pub table Pigment | red: F64 | green: F64 | blue: F64 {
  vermilion       | 176.0    | 32.0       | 28.0
  verdigris       | 28.0     | 112.0      | 78.0
  woad            | 40.0     | 74.0       | 152.0
  madder          | 138.0    | 22.0       | 52.0
  orchil          | 102.0    | 48.0       | 132.0
}

// The same order always gives the same commission. `key` names it in the browser's storage.
pub data Order { key: Text, name: Text, layout: Layout, seed: Int, pigment: Pigment }

// Their seeds were picked so that the work gets harder, and the arms vary.
pub table Patron | title: Str                   | layout: Layout | seed: Int | pigment: Pigment {
  wat            | "Wat the Forester"           | :pair          | 127       | :vermilion
  margery        | "Margery the Pilgrim"        | :bend          | 134       | :verdigris
  anselm         | "Bishop Anselm"              | :cross         | 15        | :orchil
  joan           | "Dame Joan Swift"            | :chevron       | 55        | :madder
  hugh           | "Sir Hugh of the Keep"       | :fess          | 31        | :vermilion
  osric          | "Osric the Stargazer"        | :trio          | 13        | :woad
  hild           | "Abbess Hildegard"           | :saltire       | 158       | :verdigris
  isolde         | "Isolde, Queen of the Isles" | :pile          | 218       | :madder
}

pub fn Patron.order(self) -> Order {
  Order { key: @name, name: @title, layout: @layout, seed: @seed, pigment: @pigment }
}

pub const longest_name = 28

// Arms for anyone, which follow from their name. A name is cut to what fits round the rim.
pub fn order_for(typed: Str) -> Order? {
  name = unicode.trim(first_chars(unicode.trim(typed), longest_name))
  if name.is_empty() { return none }
  key = unicode.lower(name)
  var seed = 7
  for byte in key.bytes { seed = (seed * 257 + byte) % 1_000_000_007 }

  var rng = random.new(seed)
  layout = try rng.choice(Layout.all)
  pigment = try rng.choice(Pigment.all)
  Order { key: "for {key}", name, layout, seed: rng.below(1_000_000_000), pigment }
}

fn first_chars(text: Str, count: Int) -> Text {
  var kept = ""
  for char in text.chars {
    if kept.char_count() == count { break }
    kept.push_char(char)
  }

  kept
}

pub type Commission { pub readonly order: Order, pub readonly arms: Arms, pub readonly plan: Plan }
  // The plan is for the very die that the player is given.
  claim @plan.die.is_cut_from(@arms.blank_die())

// Makes up arms until the master can fill them, so nobody is set a puzzle that has no answer.
pub fn Commission.new(order: Order) -> Commission {
  claim result.order == order

  var rng = random.new(order.seed)

  // About one try in three works for the hardest layout.
  for _ in 0..200 {
    proposal = arms.generate(order.layout, edit rng)
    if master.attempt(proposal.blank_die(), edit rng) is some(plan) {
      return Commission { order, arms: proposal, plan }
    }
  }

  panic("the master could fill none of 200 coats of arms")
}

pub fn Commission.par(self) -> Int { @plan.die.scars() }

// Whoever cuts the Hint's grooves with the tools, and pours the blob that they're given, earns
// three stars.
pub proof fn every_puzzle_has_an_answer(puzzle: Commission) {
  spec cast = Casting(puzzle.plan.die, puzzle.plan.blob)
  claim cut_as_hinted(puzzle) == puzzle.plan.die
  claim cast.is_full()
  claim if verdict.judge(cast, puzzle.par()) returns judged { judged.stars == 3 }
}

pub spec fn cut_as_hinted(puzzle: Commission) -> Die {
  var die = puzzle.arms.blank_die()
  die.engrave(puzzle.plan.die.cells_of(:wide), :wide)
  die.engrave(puzzle.plan.die.cells_of(:narrow), :narrow)
  die
}
