import test_tabs { css }
import ../player {
  bench_with_one_star, cut, cut_down_the_middle, has_groove, land, open_bench, open_laptop,
  place_of, point_at, pour, press_all, reload, scars, slide, stage, text_of,
}

with test_tabs

const restore = "Restore best"

test "there's nothing to restore until a seal has earned a star" {
  set_time_limit(180s)
  tab = open_bench()
  expect tab.is_disabled(restore)
  cut(tab, "Wide", (0.0, -17.0), (0.0, -8.0))
  expect tab.is_disabled(restore)
  pour(tab)
  tab.click("Lift the signet")
  tab.click("Recut the die")
  expect tab.is_disabled(restore)
  tab.click("Clear")
  expect tab.is_disabled(restore)
}

test "the best seal's grooves come back after Clear and a reload, and earn it again" {
  set_time_limit(180s)
  tab = bench_with_one_star()
  expect tab.is_disabled(restore)
  tab.click("Clear")
  reload(tab)
  expect scars(tab) == 0 and tab.is_enabled(restore)
  tab.click(restore)
  expect scars(tab) == 26 and tab.is_disabled(restore)
  reload(tab)
  pour(tab)
  tab.click("Lift the signet")
  expect text_of(tab, ".judgment h3") == "It will serve ★☆☆"
  expect text_of(tab, ".measure") == "95% of the crest filled, with 26 scars. Par is 32."
}

test "restoring narrows and removes grooves too, as one step of Undo" {
  set_time_limit(180s)
  tab = bench_with_one_star()
  cut(tab, "Wide", (0.0, 10.0), (0.0, 26.0))
  cut(tab, "Narrow", (0.0, -17.0), (0.0, -26.0))
  expect scars(tab) == 41 and has_groove(tab, 0.39, 19.0) and has_groove(tab, 0.0, -21.0)
  tab.click(restore)
  expect scars(tab) == 26 and has_groove(tab, 0.0, 19.0)
  expect not has_groove(tab, 0.39, 19.0) and not has_groove(tab, 0.0, -21.0)
  for (button, left) in [("Undo", 41), ("Undo", 36), ("Redo", 41), ("Redo", 26)] {
    tab.click(button)
    expect scars(tab) == left
  }
}

// A click would raise the tool just by taking the focus from the die, so this uses a key.
test "Restore best first ends and keeps a stroke that's under way" {
  set_time_limit(180s)
  tab = bench_with_one_star()
  tab.click("Wide")
  land(tab, 1, place_of(tab, 8.66, -5.0))
  slide(tab, 1, place_of(tab, 8.66, 4.0))
  expect scars(tab) == 46
  tab.press_in(restore, "enter")
  slide(tab, 1, place_of(tab, 8.66, 9.0))
  tab.finger_up()
  expect scars(tab) == 26
  tab.click("Undo")
  expect scars(tab) == 46
  tab.click("Undo")
  expect scars(tab) == 26
}

test "Restore best is beside Undo, Redo and Clear, even on a phone" {
  set_time_limit(120s)
  tab = open_bench()
  tab.resize(360, 740)
  (last, box) = (tab.bounding_box("Clear"), tab.bounding_box(restore))
  expect box.y == tab.bounding_box("Undo").y and box.x >= last.x + last.width
  expect box.x + box.width <= 360.0 and not tab.overflows_horizontally(css(".edits"))
}

test "in the middle of a stroke, Redo does nothing and Undo drops just that stroke" {
  set_time_limit(120s)
  tab = open_laptop()
  cut_down_the_middle(tab)
  tab.click("Undo")
  expect scars(tab) == 16
  tab.click("Wide")
  point_at(tab, 8.66, -5.0)
  tab.pointer_down()
  point_at(tab, 8.66, 4.0)
  expect scars(tab) == 36
  tab.press("ctrl+shift+z")
  expect scars(tab) == 36
  tab.press("ctrl+z")
  expect scars(tab) == 16
  point_at(tab, 8.66, 9.0)
  tab.pointer_up()
  expect scars(tab) == 16
  tab.press("ctrl+shift+z")
  expect scars(tab) == 26
}

test "Restore best drops the stroke of a finger that hasn't set off" {
  set_time_limit(180s)
  tab = bench_with_one_star()
  tab.resize(1280, 800)
  tab.click("Clear")
  tab.click("Wide")
  land(tab, 1, place_of(tab, 8.66, 0.0))
  expect scars(tab) == 2
  tab.press_in(restore, "enter")
  tab.finger_up()
  expect scars(tab) == 26
  for left in [0, 26] {
    tab.click("Undo")
    expect scars(tab) == left
  }
}

test "pouring finishes a stroke that's under way, and Undo waits until the die is recut" {
  set_time_limit(120s)
  tab = open_bench()
  point_at(tab, 8.66, -5.0)
  tab.pointer_down()
  point_at(tab, 8.66, 4.0)
  tab.press("p")
  point_at(tab, 8.66, 9.0)
  tab.pointer_up()
  press_all(tab, "ctrl+z p p p")
  expect scars(tab) == 20
}

test "once Narrow is chosen, even in the middle of a stroke, nothing more is cut wide" {
  set_time_limit(120s)
  tab = open_bench()
  tab.focus(stage)
  press_all(tab, "down space 1 right 2 right right right")
  expect scars(tab) == 4
  press_all(tab, "space right space")
  expect scars(tab) == 6
}
