// The things that a shield can bear. The last three are the bands that heralds call ordinaries.
import ./figure { Figure }

pub table Charge | singular: Str  | plural: Str {
  roundel        | "roundel"      | "roundels"
  lozenge        | "lozenge"      | "lozenges"
  acorn          | "acorn"        | "acorns"
  heart          | "heart"        | "hearts"
  escallop       | "escallop"     | "escallops"
  bell           | "bell"         | "bells"
  crescent       | "crescent"     | "crescents"
  rose           | "rose"         | "roses"
  owl            | "owl"          | "owls"
  fish           | "fish"         | "fish"
  martlet        | "martlet"      | "martlets"
  star           | "star"         | "stars"
  tower          | "tower"        | "towers"
  crown          | "crown"        | "crowns"
  lily           | "fleur-de-lis" | "fleurs-de-lis"
  fess           | "fess"         | "fesses"
  bend           | "bend"         | "bends"
  chevron        | "chevron"      | "chevrons"
}

pub fn Charge.figure(self) -> Figure {
  match self {
    :roundel => Figure("O 0 0 82", "O 0 0 60 M 0 -38 L 0 38 M -38 0 L 38 0")
    :lozenge => symmetric("M 0 -100 L 72 0 L 0 100", "M 0 -52 L 37 0 L 0 52")
    :acorn => symmetric(
      "M 0 -100 Q 54 -74 52 -4 Q 70 -2 66 20 Q 56 64 11 70 Q 8 100 0 100",
      "M 0 2 Q 30 2 52 -4 M 0 24 Q 34 24 62 18 M 0 46 Q 28 46 52 40",
    )
    :heart => symmetric("M 0 -48 Q 18 -88 52 -84 Q 96 -76 90 -26 Q 82 24 0 96", "")
    :escallop => symmetric(
      "M 0 -84 L 38 -84 L 32 -52 Q 94 -16 92 28 Q 90 50 72 54 Q 68 78 46 76 Q 36 94 16 86 Q 8 94 0 94",
      "M 0 -52 L 32 -52 M 4 -36 L 16 84 M 13 -36 L 46 74 M 23 -36 L 72 52",
    )
    :bell => symmetric(
      "M 0 -98 Q 18 -98 18 -76 Q 52 -66 52 -10 Q 52 36 84 54 L 84 70 L 22 70 Q 20 98 0 98",
      "M 0 -44 L 46 -44 M 0 40 L 66 40 M 0 70 L 22 70",
    )
    :crescent => symmetric("M 0 26 Q 52 24 54 -28 Q 54 -58 34 -84 Q 98 -56 94 6 Q 84 88 0 90", "")
    :rose => symmetric(
      "M 0 -88 Q 44 -104 44 -60 Q 86 -74 84 -27 Q 112 10 71 23 Q 97 58 52 71 Q 26 110 0 74",
      "O 0 0 24 M 15 -20 L 44 -60 M 24 8 L 71 23 M 0 25 L 0 74",
    )
    :owl => symmetric(
      "M 0 -76 Q 28 -78 54 -98 Q 66 -56 52 -26 Q 80 24 36 76 L 44 96 L 0 96",
      "O 24 -50 15 M 8 -32 L 0 -18 M 50 -20 Q 14 16 36 74",
    )
    :fish => Figure(
      "M -100 0 Q -66 -46 -22 -44 L 14 -66 L 18 -38 Q 42 -28 56 -14 L 98 -46 Q 82 0 98 46 L 56 14 Q 20 46 -22 44 Q -66 44 -100 0",
      "O -64 -8 5 M -44 -34 Q -26 0 -44 34 M -12 -22 Q 2 0 -12 22 M 16 -15 Q 26 0 16 15",
    )
    :martlet => Figure(
      "M -100 -46 L -76 -58 Q -64 -84 -40 -76 Q -20 -68 -16 -40 Q 36 -32 98 14 L 58 22 L 96 66 L 30 46 L 12 52 L 4 80 L -20 80 L -20 50 Q -76 30 -72 -32",
      "O -54 -54 5 M -34 -18 Q -26 30 58 22 M -6 -14 Q 14 2 52 2",
    )
    :star => symmetric("M 0 -98 L 28 -34 L 98 -27 L 45 20 L 61 89 L 0 53", "")
    :tower => symmetric(
      "M 0 -94 L 13 -94 L 13 -72 L 38 -72 L 38 -94 L 64 -94 L 64 -46 L 46 -30 L 52 64 L 70 78 L 70 94 L 0 94",
      "M 0 -40 L 54 -40 M 0 -20 L 0 6 M 0 32 Q 22 36 22 60 L 22 92",
    )
    :crown => symmetric(
      "M 0 -84 L 20 -56 L 12 -42 Q 20 -8 42 -8 Q 62 -12 68 -40 L 98 -62 Q 94 0 74 40 L 74 70 L 0 74",
      "M 0 42 L 74 38 O 0 12 9",
    )
    :lily => symmetric(
      "M 0 -104 Q 44 -58 18 -8 Q 40 -54 74 -44 Q 108 -28 92 14 Q 84 30 68 32 Q 70 0 52 4 Q 40 10 38 26 L 38 48 Q 44 62 58 72 Q 36 86 20 68 Q 16 88 0 104",
      "M 0 25 L 38 25 M 0 48 L 38 48 M 18 -8 L 12 24",
    )
    :fess => symmetric("M 0 -12 L 100 -12 L 100 12 L 0 12", "O 0 0 4 O 38 0 4 O 76 0 4")
    :bend =>
      Figure("M -98 -98 L -76 -98 L 80 62 L 62 82 L -98 -76", "O -56 -56 4 O -8 -8 4 O 40 40 4")
    :chevron => symmetric("M 0 -58 L 100 30 L 86 56 L 0 -18", "O 0 -37 4 O 34 -7 4 O 68 23 4")
  }
}

fn symmetric(right_half: Str, details: Str) -> Figure { Figure(right_half, details).mirrored() }
