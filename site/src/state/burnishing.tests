// How far Burnish reaches from off the die.
import test_tabs { BrowserTab }
import ../player { cut, open_bench, point_at, power, scars, wheel }

with test_tabs

// The vent's mouth is at (16.45, 16.5).
fn bench_with_a_slanting_vent() -> BrowserTab {
  tab = open_bench()
  tab.resize(1280, 800)
  cut(tab, "Wide", (0.0, -17.0), (0.0, 8.0))
  cut(tab, "Narrow", (0.0, 10.0), (18.0, 18.0))
  expect scars(tab) == 30
  tab
}

fn burnish(tab: BrowserTab, stops: [(F64, F64)]) {
  tab.click("Burnish")
  for i, (x, y) in stops {
    point_at(tab, x, y)
    if i == 0 { tab.pointer_down() }
  }

  tab.pointer_up()
}

test "a click or a drag on the bench leaves the vent alone, and adds no step to Undo" {
  set_time_limit(120s)
  tab = bench_with_a_slanting_vent()
  burnish(tab, [(19.5, 19.5)])
  expect scars(tab) == 30
  burnish(tab, [(22.0, 16.0), (19.5, 19.5), (16.0, 22.0)])
  expect scars(tab) == 30
  point_at(tab, 19.0, 19.0)
  wheel(tab, 1)
  burnish(tab, [(25.0, 25.0)])
  expect power(tab) == "1.3×" and scars(tab) == 30
  tab.click("Undo")
  expect scars(tab) == 16
}

test "a click on the vent's mouth or on the next cell out reaches one cell each way" {
  set_time_limit(120s)
  tab = bench_with_a_slanting_vent()
  burnish(tab, [(16.45, 16.5)])
  expect scars(tab) == 28
  tab.click("Undo")
  burnish(tab, [(17.32, 17.0)])
  expect scars(tab) == 29
}
