import ./fixtures { at, column, engraved }
import ./verdict { Verdict }

const plenty = Blob { cells: 40, heat: 120 }

fn all_of(cells: [Cell], flaw: Flaw) -> Map<Cell, Flaw> { Map.of(cells, cell => (cell, flaw)) }

test "a good die casts without a flaw" {
  casting = Casting(engraved(:wide, :narrow), plenty)
  expect casting.flaws.is_empty()
  expect verdict.judge(casting, 22) == Verdict { stars: 3, percent: 100, scars: 22 }
}

test "each empty cell of the crest is blamed on its cause" {
  expect Casting(engraved(:burnish, :narrow), plenty).flaws == all_of(column(6, 9), :no_runner)
  expect Casting(engraved(:wide, :burnish), plenty).flaws == all_of(column(6, 9), :trapped_air)

  small = Casting(engraved(:wide, :narrow), Blob { cells: 12, heat: 120 })
  expect small.flaws == all_of(column(7, 9), :ran_out)
  expect verdict.judge(small, 22).percent == 25

  cool = Casting(engraved(:narrow, :narrow), Blob { cells: 40, heat: 30 })
  expect cool.flaws == all_of(column(6, 9), :too_cold)
}

test "a runner that froze is blamed on the cold, even if the rest of the wax was spilled" {
  var die = engraved(:narrow, :narrow)
  die.engrave(column(-2, -23), :wide)
  casting = Casting(die, Blob { cells: 34, heat: 34 })
  end = casting.tallies[casting.last_tick()]
  expect (end.poured, end.in_seal, end.spilled, end.left_over) == (34, 31, 3, 0)
  expect casting.flaws == all_of(column(6, 9), :too_cold)
}

test "the record says when each cell filled and set, just as the pour had it" {
  die = engraved(:narrow, :wide)
  casting = Casting(die, plenty)
  var pour = Pour(die, plenty)
  for tick in 1..=casting.last_tick() {
    pour.step()
    for cell, wax in pour.wax {
      arrival = casting.arrivals[cell]
      expect (wax != :empty) == (arrival is some(came) and came.tick <= tick)
      expect (wax == :set) == (arrival is some(came) and came.sets_at(none) <= tick)
    }
  }
}

test "the wax is still once the last of it has left the blob" {
  // The gate fills at tick 1, the rest of the well at 2, and two cells of runner by 4.
  casting = Casting(engraved(:wide, :narrow), Blob { cells: 9, heat: 120 })
  expect casting.stills_at() == 4
  expect casting.arrivals[at(3)] == Arrival { tick: 4, heat: 116 }
}

test "a bubble of one cell stays empty, and costs the second star" {
  // This cell is a dead end beside a long hollow, so the wax shuts its air in as it goes by.
  nook = at(8) + 2
  var die = Die(at(0), column(2, 16) + [nook])
  die.engrave([at(8) + 1] + column(17, 23), :narrow)
  casting = Casting(die, plenty)
  expect casting.arrivals[nook] is none
  expect casting.flaws == all_of([nook], :trapped_air)
  expect verdict.judge(casting, 8) == Verdict { stars: 1, percent: 93, scars: 8 }
}

test "warming carries wax down a runner that it would have set in" {
  (die, blob) = (engraved(:narrow, :narrow), Blob { cells: 40, heat: 50 })
  expect Casting(die, blob).flaws == all_of(column(8, 9), :too_cold)
  expect Casting(die, blob, warmed_at: 3).flaws.is_empty()
}

test "warming can't melt a runner's tip once that has set" {
  // The tip is the runner's second cell, which fills at tick 9 with 7° and so sets at 16.
  (die, blob) = (engraved(:narrow, :narrow), Blob { cells: 40, heat: 30 })
  expect Casting(die, blob, warmed_at: 15).arrivals[at(4)] == Arrival { tick: 17, heat: 12 }
  too_late = Casting(die, blob, warmed_at: 16)
  expect too_late.arrivals == Casting(die, blob).arrivals and too_late.last_tick() == 50
}

test "a vent that has frozen doesn't spill again when the die is warmed" {
  // Wax reaches the rim with 57° left, and spills 14 cells before it sets there.
  var die = fixtures.blank()
  die.engrave(column(-2, -23), :narrow)
  blob = Blob { cells: 500, heat: 300 }
  frozen_at = Casting(die, blob).arrivals[at(-23)]?.sets_at(none) else panic("wax gets there")
  expect Casting(die, blob, warmed_at: frozen_at - 1).tallies.last()?.spilled == 19
  expect Casting(die, blob, warmed_at: frozen_at).tallies.last()?.spilled == 14
}

test "warming after the blob has run out moves no wax, but can show that more was needed" {
  (die, blob) = (engraved(:narrow, :narrow), Blob { cells: 9, heat: 30 })
  (plain, warmed) = (Casting(die, blob), Casting(die, blob, warmed_at: 12))
  expect plain.stills_at() == 9 and warmed.arrivals == plain.arrivals
  expect plain.flaws == all_of(column(6, 9), :too_cold)
  expect warmed.flaws == all_of(column(6, 9), :ran_out)
}
