import test_tabs { BrowserTab }
import ../player {
  change_to_margerys_die, cut, in_view, land, lift_both, open_bench, open_laptop, point_at, pour,
  power, press_all, reading, reading_at, scars, slide, place_at_1x, stage, whole_die,
}

with test_tabs

fn spread_threefold(tab: BrowserTab) {
  land(tab, 1, place_at_1x(tab, 0.0, -2.0))
  land(tab, 2, place_at_1x(tab, 0.0, 2.0))
  slide(tab, 1, place_at_1x(tab, 0.0, -6.0))
  slide(tab, 2, place_at_1x(tab, 0.0, 6.0))
}

test "a pinch keeps its points under the fingers, and drops the stroke that it began as" {
  set_time_limit(120s)
  tab = open_bench()
  spread_threefold(tab)
  expect power(tab) == "3×" and in_view(tab) == "x -9.3 to 9.3, y -9.3 to 9.3"
  expect scars(tab) == 0

  // The finger that's left goes on dragging the view.
  tab.finger_up(finger: 1)
  slide(tab, 2, place_at_1x(tab, 12.0, 6.0))
  tab.finger_up(finger: 2)
  expect in_view(tab) == "x -13.3 to 5.3, y -9.3 to 9.3"
  expect scars(tab) == 0 and tab.is_disabled("Undo")
}

test "a palm that lands beside a mouse's stroke is ignored, however soon it comes" {
  set_time_limit(120s)
  tab = open_bench()
  point_at(tab, 8.66, -5.0)
  tab.pointer_down()
  land(tab, 1, place_at_1x(tab, -8.66, 0.0))
  slide(tab, 1, place_at_1x(tab, -18.0, 9.0))
  point_at(tab, 8.66, 4.0)
  tab.finger_up()
  tab.pointer_up()
  expect scars(tab) == 20 and power(tab) == "1×"
}

test "two fingers drag the view, and leave the power as it was even at 4×" {
  set_time_limit(120s)
  tab = open_bench()
  press_all(tab, "+ +")
  land(tab, 1, place_at_1x(tab, -5.0, 4.0))
  land(tab, 2, place_at_1x(tab, 5.0, 4.0))
  slide(tab, 1, place_at_1x(tab, -13.0, 16.0))
  slide(tab, 2, place_at_1x(tab, -3.0, 16.0))
  lift_both(tab)
  expect power(tab) == "4×" and in_view(tab) == "x -5 to 9, y -10 to 4"
  expect scars(tab) == 0 and tab.is_disabled("Undo")
}

test "over wax, a finger scrolls the page at 1× and drags the view above it" {
  set_time_limit(120s)
  tab = open_bench()
  tab.resize(360, 500)
  pour(tab)
  top = tab.bounding_box(stage).y
  land(tab, 1, place_at_1x(tab, 0.0, 8.0))
  expect reading(tab) == "Hollow: had no runner"
  slide(tab, 1, place_at_1x(tab, 0.0, 0.0))
  tab.finger_up()
  scrolled = tab.bounding_box(stage).y
  expect scrolled < top - 20.0 and in_view(tab) == whole_die

  spread_threefold(tab)
  lift_both(tab)
  expect power(tab) == "3×"
  land(tab, 1, place_at_1x(tab, 0.0, 9.0))
  slide(tab, 1, place_at_1x(tab, 0.0, 0.0))
  tab.finger_up()
  expect tab.bounding_box(stage).y == scrolled and in_view(tab) == "x -9.3 to 9.3, y -6.3 to 12.3"
}

test "fingers that are down when the die is changed don't stop the next from being cut" {
  set_time_limit(120s)
  tab = open_bench()
  change_to_margerys_die(tab)
  spread_threefold(tab)
  tab.back()
  player.wait_for_die(tab)
  lift_both(tab)
  land(tab, 1, place_at_1x(tab, 8.66, -5.0))
  slide(tab, 1, place_at_1x(tab, 8.66, 4.0))
  tab.finger_up()
  expect scars(tab) == 20 and power(tab) == "1×"
}

test "a mouse cuts in the corners of a magnified view" {
  set_time_limit(120s)
  tab = open_laptop()
  tab.click("Zoom in")
  tab.click("Zoom in")
  cut(tab, "Wide", (6.06, 6.5), (6.06, 6.5))
  cut(tab, "Narrow", (-6.06, -6.5), (-6.06, -6.5))
  expect scars(tab) == 3
  expect reading_at(tab, 6.06, 6.1) == "Wide groove" and reading_at(tab, 6.06, 5.9) == "Brass"
  expect reading_at(tab, -6.06, -6.1) == "Narrow groove"
  expect reading_at(tab, -6.06, -5.9) == "Brass"
}

test "a right click cuts nothing where a left click cuts" {
  set_time_limit(120s)
  tab = open_laptop()
  tab.right_click(stage)
  expect scars(tab) == 0 and tab.is_disabled("Undo")
  cut(tab, "Wide", (0.0, 0.0), (0.0, 0.0))
  expect scars(tab) == 2
}
