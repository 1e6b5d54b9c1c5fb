import ../rules/casting { Casting }
import ../rules/verdict

fn expect_winnable(order: Order) {
  job = Commission(order)
  expect job.plan.die.cells_of(:hollow) == job.arms.blank_die().cells_of(:hollow)
  expect verdict.judge(Casting(job.plan.die, job.plan.blob), job.par()).stars == 3
  expect verdict.judge(Casting(job.arms.blank_die(), job.plan.blob), job.par()).percent == 0
}

test "every patron's seal can earn three stars" { expect_winnable(each(Patron.all).order()) }

test "so can the seal for any name" {
  expect_winnable(order_for("Guest {each(0..12)}") else panic("that's a name"))
}

// Saved grooves only make sense on the arms that they were cut into.
test "the patrons' arms don't change" {
  expect Patron.all.map(patron => Commission(patron.order()).arms.blazon) == [
    "In pale, an acorn above a rose",
    "A bend between a martlet and an escallop",
    "In pale two towers, in fess two bells",
    "A chevron between three martlets",
    "A fess between two crescents and a tower",
    "In chief two stars, in base an owl",
    "Four roses about a fleur-de-lis",
    "Three crowns in chief, above three fish",
  ]
}

expect order_for(" \t ") is none
expect order_for(" Zoë ")?.seed == order_for("ZOË")?.seed
expect order_for("Ada")?.seed != order_for("Bob")?.seed
expect order_for("wat")?.key != Patron.wat.order().key
expect order_for("é".repeat(500))?.name == "é".repeat(28)
