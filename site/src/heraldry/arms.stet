// Makes up a coat of arms.
import random { Rng }
import ../rules/die { Die }
import ../rules/grid { Cell }
import ../rules/point { Point }
import ./charges { Charge }
import ./figure { Figure }

pub const shield =
  Figure("M 0 -100 L 100 -100 L 100 4 Q 100 88 0 128", "").mirrored().placed(Point(0.0, 1.0), 14.2)

// One hollow of the crest. `name` tells it from the others, as in "Upper left star".
pub data Hollow { name: Text, figure: Figure, cells: List<Cell> }

// The blazon describes the arms in a herald's words.
pub data Arms { blazon: Text, hollows: List<Hollow>, gate: Cell }

pub type Layout = pair | trio | bend | cross | chevron | fess | saltire | pile

// These are rounded, and have few corners for air to hide in.
const plain_charges: List<Charge> = [:roundel, :lozenge, :acorn, :heart, :escallop, :bell, :rose]
const fancy_charges: List<Charge> = [:crescent, :owl, :fish, :martlet, :star, :tower, :crown, :lily]

const well_places = [Point(0.0, -17.0), Point(-17.3, -1.0), Point(17.3, -1.0)]

pub fn generate(layout: Layout, edit rng: Rng) -> Arms {
  main = pick(if layout == :pair { plain_charges } else { fancy_charges }, edit rng)
  lesser_charges = if layout is :pair | :saltire {
    plain_charges
  } else {
    plain_charges + fancy_charges
  }

  lesser = pick(lesser_charges.filter(charge => charge != main), edit rng)
  Arms {
    blazon: blazon(layout, main, lesser),
    hollows: arrange(layout, main, lesser),
    gate: grid.cell_at_clamped(pick(well_places, edit rng)),
  }
}

fn pick<T: Copy>(choices: [T], edit rng: Rng) -> T { choices[rng.below(choices.size)] }

fn blazon(layout: Layout, main: Charge, lesser: Charge) -> Text {
  match layout {
    :pair => "In pale, {one(main)} above {one(lesser)}"
    :trio => "In chief two {lesser.plural}, in base {one(main)}"
    :bend => "A bend between {one(main)} and {one(lesser)}"
    :cross => "In pale two {main.plural}, in fess two {lesser.plural}"
    :chevron => "A chevron between three {main.plural}"
    :fess => "A fess between two {lesser.plural} and {one(main)}"
    :saltire => "Four {lesser.plural} about {one(main)}"
    :pile => "Three {lesser.plural} in chief, above three {main.plural}"
  }
}

fn one(charge: Charge) -> Text {
  if "aeiou".has(charge.singular[0]) { "an {charge.singular}" } else { "a {charge.singular}" }
}

fn arrange(layout: Layout, main: Charge, lesser: Charge) -> List<Hollow> {
  match layout {
    :pair => [place("Upper", main, 0.0, -6.0, 5.6), place("Lower", lesser, 0.0, 9.0, 5.6)]
    :trio => [
      place("Left", lesser, -7.0, -6.0, 4.8),
      place("Right", lesser, 7.0, -6.0, 4.8),
      place("Lower", main, 0.0, 8.0, 6.2),
    ]
    :bend => [
      place("Upper", main, 7.0, -7.0, 4.6),
      place("The", :bend, 0.0, 0.0, 12.0),
      place("Lower", lesser, -6.0, 7.5, 4.0),
    ]
    :cross => [
      place("Upper", main, 0.0, -8.0, 4.0),
      place("Left", lesser, -8.7, 1.0, 4.0),
      place("Right", lesser, 8.7, 1.0, 4.0),
      place("Lower", main, 0.0, 11.0, 4.4),
    ]
    :chevron => [
      place("Left", main, -8.7, -8.0, 3.8),
      place("Right", main, 8.7, -8.0, 3.8),
      place("The", :chevron, 0.0, 1.0, 12.0),
      place("Lower", main, 0.0, 11.0, 4.2),
    ]
    :fess => [
      place("Left", lesser, -7.0, -8.0, 3.8),
      place("Right", lesser, 7.0, -8.0, 3.8),
      place("The", :fess, 0.0, 1.0, 12.0),
      place("Lower", main, 0.0, 11.0, 4.4),
    ]
    :saltire => [
      place("Upper left", lesser, -9.5, -8.5, 3.2),
      place("Upper right", lesser, 9.5, -8.5, 3.2),
      place("Middle", main, 0.0, -1.0, 5.0),
      place("Lower left", lesser, -5.2, 10.0, 3.2),
      place("Lower right", lesser, 5.2, 10.0, 3.2),
    ]
    :pile => [
      place("Left", lesser, -9.5, -8.5, 3.2),
      place("Middle", lesser, 0.0, -8.0, 3.2),
      place("Right", lesser, 9.5, -8.5, 3.2),
      place("Left", main, -6.0, 2.5, 3.6),
      place("Right", main, 6.0, 2.5, 3.6),
      place("Lower", main, 0.0, 12.0, 3.6),
    ]
  }
}

// A charge is centered on a cell, so that a symmetric one has symmetric cells.
fn place(position: Str, charge: Charge, x: F64, y: F64, radius: F64) -> Hollow {
  figure = charge.figure().placed(grid.center_of(grid.cell_at_clamped(Point(x, y))), radius)
  Hollow { name: "{position} {charge.singular}", cells: figure.cells(), figure }
}

pub fn Arms.blank_die(self) -> Die { Die(@gate, @hollows.flat_map(hollow => hollow.cells)) }
