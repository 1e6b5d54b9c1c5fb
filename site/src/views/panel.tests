import test_tabs { BrowserTab, becomes_true, wait }
import ../player {
  color_at, cut, cut_down_the_middle, ledger, open_bench, pour, replay_at, scars, text_of,
}

with test_tabs

fn has_wax(tab: BrowserTab, x: F64, y: F64) -> Bool { color_at(tab, "wax", x, y).a > 200 }

test "the wax is seen to fill the acorn and then the rose, and to darken as it sets" {
  set_time_limit(120s)
  tab = open_bench()
  cut_down_the_middle(tab)
  tab.click("Pour the wax")
  wait(1600ms)
  expect has_wax(tab, 0.5, -8.0) and not has_wax(tab, 0.0, 9.0)
  hot = color_at(tab, "wax", 0.5, -8.0)
  expect becomes_true(10s, () => not tab.is_visible("Let it set"))
  expect has_wax(tab, 0.0, 9.0) and not has_wax(tab, 8.0, 0.0)
  expect color_at(tab, "wax", 0.5, -8.0).g < hot.g - 20
}

test "the ledger accounts for every cell, and the replay winds it back" {
  set_time_limit(120s)
  tab = open_bench()
  cut(tab, "Wide", (0.0, -17.0), (0.0, -26.0))
  pour(tab)

  // The well holds 7 cells and the groove 5. Wax reaches the rim at tick 7 with 73° left, and
  // spills a cell for each degree that it loses.
  expect ledger(tab) == "205 | 12 | 73 | 120" and has_wax(tab, 0.0, -26.0)
  replay_at(tab, 4)
  expect ledger(tab) == "205 | 9 | 0 | 196"
  expect has_wax(tab, 0.0, -20.0) and not has_wax(tab, 0.0, -21.2) and not has_wax(tab, 0.0, -26.0)
}

test "the die can't be cut while it holds wax, and keeps its grooves for the next try" {
  set_time_limit(120s)
  tab = open_bench()
  cut(tab, "Wide", (8.66, -5.0), (8.66, 4.0))
  pour(tab)
  expect ledger(tab) == "205 | 0 | 0 | 205"
  expect text_of(tab, ".coach").starts_with("No wax could get in")
  player.point_at(tab, -8.66, 0.0)
  tab.pointer_down()
  tab.pointer_up()
  tab.click("Lift the signet")
  tab.click("Recut the die")
  expect scars(tab) == 20
}

test "lifting the signet shows a seal that's bright where wax came, and lit from the pointer" {
  set_time_limit(120s)
  tab = open_bench()
  cut(tab, "Wide", (0.0, -17.0), (0.0, -8.0))
  cut(tab, "Narrow", (0.0, -2.0), (26.0, 0.0))
  pour(tab)
  tab.click("Lift the signet")
  expect color_at(tab, "seal", -0.5, -8.0).r > 180 and color_at(tab, "seal", 0.0, 9.0).r < 140

  player.point_at(tab, -20.0, 0.0)
  facing_the_lamp = color_at(tab, "seal", -2.0, -7.0).r
  player.point_at(tab, 20.0, 0.0)
  expect color_at(tab, "seal", -2.0, -7.0).r < facing_the_lamp - 30
}
