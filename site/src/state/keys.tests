import test_tabs
import ../player { color_at, land, lift_both, open_bench, place_at_1x, press_all, scars, stage }

with test_tabs

test "a groove can be cut, dropped and undone with the keyboard alone" {
  set_time_limit(120s)
  tab = open_bench()
  tab.focus(stage)
  press_all(tab, "2 down right right space right right right right space right")
  expect scars(tab) == 5 and color_at(tab, "grooves", 3.46, 1.25).a > 0
  press_all(tab, "1 space up up")
  expect scars(tab) == 11
  press_all(tab, "escape up")
  expect scars(tab) == 5
  tab.press("ctrl+z")
  expect scars(tab) == 0
}

test "tabbing away from the die raises the tool, and keeps its groove" {
  set_time_limit(120s)
  tab = open_bench()
  tab.focus(stage)
  press_all(tab, "down space right tab")
  expect scars(tab) == 4 and tab.is_enabled("Undo")
}

test "a stroke that's made by the keys doesn't wait for a finger that's resting on the die" {
  set_time_limit(120s)
  tab = open_bench()
  land(tab, 1, place_at_1x(tab, 8.66, 0.0))
  tab.focus(stage)
  press_all(tab, "escape space down space")
  land(tab, 2, place_at_1x(tab, -8.66, 0.0))
  lift_both(tab)
  expect scars(tab) == 4 and tab.is_enabled("Undo")
}
